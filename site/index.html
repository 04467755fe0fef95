<!doctype html>
<html lang="en">
<head>
  <meta charset="utf-8">
  <meta name="viewport" content="width=device-width, initial-scale=1">
  <title>Where the Water Runs</title>
  <meta name="description" content="Learn to read contours by tracing raindrops across invented terrain.">
  %SCRIPTS%
  %STYLES%
</head>
<body></body>
</html>
