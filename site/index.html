<!doctype html>
<html lang="en">
<head>
  <meta charset="utf-8">
  <meta name="viewport" content="width=device-width, initial-scale=1">
  <title>Your Turn to Hold It</title>
  <meta name="description" content="A story game for two friends, one screen and two secret hopes.">
  %SCRIPTS%
  %STYLES%
</head>
<body></body>
</html>
