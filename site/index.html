<!doctype html>
<html lang="en">
<head>
  <meta charset="utf-8">
  <meta name="viewport" content="width=device-width, initial-scale=1">
  <meta name="description" content="Tap in pupils' methods as they work, choose whose ideas to discuss, and replay the lesson.">
  <title>Classroom Idea Walk</title>
  %SCRIPTS%
  %STYLES%
</head>
<body></body>
</html>
