<!doctype html>
<html lang="en">
<head>
  <meta charset="utf-8">
  <meta name="viewport" content="width=device-width, initial-scale=1">
  <title>Fracture Sets</title>
  <meta name="description" content="Turns compass readings in any notation into fracture families, and shows how each meets the tunnel.">
  %SCRIPTS%
  %STYLES%
</head>
<body></body>
</html>
