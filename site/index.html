<!doctype html>
<html lang="en">
<head>
  <meta charset="utf-8">
  <meta name="viewport" content="width=device-width, initial-scale=1">
  <title>Bend a World Map</title>
  <meta name="description" content="Invent a map projection by dragging its parallels, and see what it does to areas, angles and routes.">
  %SCRIPTS%
  %STYLES%
</head>
<body></body>
</html>
