<!doctype html>
<html lang="en">
<head>
  <meta charset="utf-8">
  <meta name="viewport" content="width=device-width, initial-scale=1">
  <title>Cabin Battery Year</title>
  <meta name="description" content="The true charge of an off-grid battery, and what led to each blackout.">
  <link rel="icon" href="/cabin.svg">
  %SCRIPTS%
  %STYLES%
</head>
<body></body>
</html>
