<!doctype html>
<html lang="en">
<head>
  <meta charset="utf-8">
  <meta name="viewport" content="width=device-width, initial-scale=1">
  <meta name="description" content="Write two tunes, and hear one grow into the other by one small change a lap.">
  <title>Tadpole Tune to Frog Tune</title>
  %SCRIPTS%
  %STYLES%
</head>
<body></body>
</html>
