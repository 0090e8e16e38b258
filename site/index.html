<!doctype html>
<html lang="en">
<head>
  <meta charset="utf-8">
  <meta name="viewport" content="width=device-width, initial-scale=1">
  <title>Hand-Me-Down Shells</title>
  <meta name="description" content="Keep nine hermit crabs housed as they grow. One well-chosen shell starts a whole chain of moves.">
  <link rel="icon" href="/icon.svg">
  %SCRIPTS%
  %STYLES%
</head>
<body></body>
</html>
