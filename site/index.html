<!doctype html>
<html lang="en">
<head>
  <meta charset="utf-8">
  <meta name="viewport" content="width=device-width, initial-scale=1">
  <meta name="description" content="A purchasing board that routes approvals by full delivered cost.">
  <title>Import Purchase Approvals</title>
  %SCRIPTS%
  %STYLES%
</head>
<body></body>
</html>
