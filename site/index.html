<!doctype html>
<html lang="en">
<head>
  <meta charset="utf-8">
  <meta name="viewport" content="width=device-width, initial-scale=1">
  <meta name="description" content="Keep crayfish that can grow only by shedding their armor, and see that the soft ones always have somewhere to hide.">
  <link rel="icon" href="/icon.svg">
  <title>A Size Too Tight</title>
  %SCRIPTS%
  %STYLES%
</head>
<body></body>
</html>
