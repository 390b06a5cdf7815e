2027-01-08T06:00:00Z A start litho W1 W2 W3 W4
2027-01-08T06:00:00Z A begin clean
2027-01-08T06:30:00Z A finish clean
2027-01-08T07:00:00Z A begin coat
2027-01-08T07:30:00Z A finish coat

# The scanner is down. An engineer waives two wafers, which go ahead in their own lot.
2027-01-08T09:40:00Z A waive resist#1 30m W1 W2
2027-01-08T09:45:00Z A split A.1 W1 W2
2027-01-08T09:50:00Z A.1 begin expose
2027-01-08T10:20:00Z A.1 finish expose
2027-01-08T10:30:00Z A.1 begin develop
2027-01-08T11:00:00Z A.1 finish develop

# The others use up their one rework, and then wait too long again.
2027-01-08T11:00:00Z A rework recoat
2027-01-08T11:10:00Z A begin strip
2027-01-08T11:30:00Z A finish strip
2027-01-08T11:30:00Z A begin coat
2027-01-08T12:00:00Z A finish coat
2027-01-08T14:10:00Z A hold scanner-down
