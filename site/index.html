<!doctype html>
<html lang="en">
<head>
  <meta charset="utf-8">
  <meta name="viewport" content="width=device-width, initial-scale=1">
  <title>Salt and Steam Pinch</title>
  <meta name="description" content="Drag molten salt against boiling water, and find the least flow that the pinch allows.">
  %SCRIPTS%
  %STYLES%
</head>
<body></body>
</html>
