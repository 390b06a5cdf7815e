As of 2027-01-08T14:10:00Z

Lot A on litho, waiting for expose
  needs     a waiver
  deadline  2027-01-08T14:00:00Z (10m ago)
  may       not move
  held for  scanner-down
  W3 W4: needs a waiver; 1 x recoat; 1h40m over in all
    surface: begin etch by 2027-01-08T18:30:00Z (4h20m left)
    resist#1: 1h30m over; repaired
    resist#2: 10m over and counting; waive up to 30m

Lot A.1 on litho, waiting for inspect
  needs     nothing
  deadline  2027-01-08T18:30:00Z (4h20m left)
  may       begin inspect, or rework recoat
  W1 W2: good; 20m over in all
    surface: begin etch by 2027-01-08T18:30:00Z (4h20m left)
    resist#1: 20m over; waived up to 30m
