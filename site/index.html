<!doctype html>
<html lang="en">
<head>
  <meta charset="utf-8">
  <meta name="viewport" content="width=device-width, initial-scale=1">
  <title>The Cutlery Drawer Opera</title>
  <meta name="description" content="Keep an opera going while the cook keeps borrowing its singers.">
  %SCRIPTS%
  %STYLES%
</head>
<body></body>
</html>
