import ../rules/tunnel { Rating }

pub view RatingBadge(rating: Rating) {
  <span
    class="badge"
    class.success={rating is :very_favorable | :favorable}
    class.warning={rating == :unfavorable}
    class.danger={rating == :very_unfavorable}
  >
    {rating.label}
  </span>
}
