<!doctype html>
<html lang="en">
<head>
  <meta charset="utf-8">
  <meta name="viewport" content="width=device-width, initial-scale=1">
  <title>Cake Cutting Planner</title>
  <meta name="description" content="Plan a cake’s decorations together with its cuts, so that portions come out fair and the roses stay whole.">
  <link rel="icon" href="/icon.svg">
  %SCRIPTS%
  %STYLES%
</head>
<body></body>
</html>
