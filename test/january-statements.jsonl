{"account":"20-45-67 10023456","period":{"start":"1998-12-15","end":"1999-01-14"},"opening":412.50,"closing":1059.90,"pages":[{"page":1,"file":"january","sheet":2},{"page":2,"file":"january","sheet":3}],"entries":[{"date":"1998-12-18","description":"SALARY HARTLEY & CO","amount":1250.00,"balance":1662.50,"inferred":false,"lines":[{"page":1,"line":9}]},{"date":"1998-12-23","description":"CARD PAYMENT FENWICK NEWCASTLE","amount":-86.19,"inferred":false,"lines":[{"page":1,"line":10},{"page":1,"line":11}]},{"date":"1998-12-23","description":"CASH MACHINE","amount":-50.00,"balance":1526.31,"inferred":false,"lines":[{"page":1,"line":12}]},{"date":"1999-01-02","description":"STANDING ORDER TO RIVERSIDE LETTINGS","amount":-425.00,"balance":1101.31,"inferred":false,"lines":[{"page":1,"line":16},{"page":2,"line":4}]},{"date":"1999-01-08","description":"REFUND FENWICK","amount":19.99,"inferred":true,"lines":[{"page":2,"line":5}]},{"date":"1999-01-11","description":"NORTHERN ELECTRIC","amount":-61.40,"inferred":true,"lines":[{"page":2,"line":6}]}],"notes":[]}
