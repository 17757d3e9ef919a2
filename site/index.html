<!doctype html>
<html lang="en">
<head>
  <meta charset="utf-8">
  <meta name="viewport" content="width=device-width, initial-scale=1">
  <meta name="description" content="Repaint a busy intersection without closing it. Every tire that touches wet paint prints it down the road.">
  <title>Wet Paint Ahead</title>
  %SCRIPTS%
  %STYLES%
</head>
<body></body>
</html>
