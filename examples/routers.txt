Part      Claimed  Rejected  Payable   Price     Amount
router        250       100      150   80.00  12,000.00
case          750       400      350    4.25   1,487.50
chip        2,200     1,450      750   12.50   9,375.00
resistor    9,000     2,000    7,000  0.0015      10.50

Part      Rejected  Reason
router          50  ordered earlier than required
router          50  needed for the remaining forecasts
case           250  ordered after the cut
case           150  already counted inside assemblies
chip           600  ordered earlier than required
chip           400  already counted inside assemblies
chip           100  paid for in an earlier cancellation
chip           150  needed for the remaining forecasts
chip           200  the vendor will take them back
resistor     2,000  other products will use them

Justified payment: 22,873.00
