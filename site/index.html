<!doctype html>
<html lang="en">
<head>
  <meta charset="utf-8">
  <meta name="viewport" content="width=device-width, initial-scale=1">
  <title>The Robot League Table</title>
  <meta name="description" content="A logic puzzle. Recover every score in a robot soccer tournament from a damaged table and a few lines of commentary.">
  %SCRIPTS%
  %STYLES%
</head>
<body></body>
</html>
