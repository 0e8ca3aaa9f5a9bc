<!doctype html>
<html lang="en">
<head>
  <meta charset="utf-8">
  <meta name="viewport" content="width=device-width, initial-scale=1">
  <meta name="description" content="A logic puzzle. Find the turbines on a misty moor from their power readings, while a wyvern stops one each day.">
  <title>Wyvern on the Wind Farm</title>
  %SCRIPTS%
  %STYLES%
</head>
<body></body>
</html>
