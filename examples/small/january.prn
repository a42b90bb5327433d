NORTHGATE BANK                                  Page 1 of 1
Account number  10000001
Statement period  1 Jan 1999 to 31 Jan 1999

Date    Details                Paid out   Paid in   Balance
        Opening balance                              100.00
04 Jan  STANDING ORDER TO         10.00               90.00
        RIVERSIDE LETTINGS
20 Jan  PAY                                 50.00
        Closing balance                              140.00
