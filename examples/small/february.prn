NORTHGATE BANK                                  Page 1 of 1
Account number  10000001
Statement period  1 Feb 1999 to 28 Feb 1999

Date    Details                Paid out   Paid in   Balance
        Opening balance                              140.00
18 Feb  GARAGE                    20.00
        New balance                                  120.00
