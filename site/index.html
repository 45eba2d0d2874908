<!doctype html>
<html lang="en">
<head>
  <meta charset="utf-8">
  <meta name="viewport" content="width=device-width, initial-scale=1">
  <title>Election Count Night Chart</title>
  <meta name="description" content="See why the lead moved during an overnight count, and when it passed beyond reach.">
  %SCRIPTS%
  %STYLES%
</head>
<body></body>
</html>
