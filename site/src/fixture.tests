// A count that's small enough to work out by hand, for the page tests.
//
//   Time   Report                        Ash  Birch  Cedar  Counted  Outstanding
//   21:00  N1                            120     60     15      200          800
//   22:00  S1                            170    250     25      450          550
//   23:00  N2 and S2                     340    350     45      750          250
//   03:00  S1 is corrected               480    210     45      750          250
//   04:00  S3                            520    300     55      900          100
//
// So Birch takes the lead at 22:00. Ash takes it back at 03:00, by 270, which is beyond reach.
import ./paste/source { Source }

pub const village = Source {
  title: "Village reeve",
  batches: """
    Time,Batch,District,Type,Ash,Birch,Cedar,Blank
    21:00,N1,North,Day,120,60,15,5
    22:00,S1,South,Day,50,190,10,0
    23:00,N2,North,Mail,130,50,10,10
    23:00,S2,South,Mail,40,50,10,0
    04:00,S3,South,Mail,40,90,10,10
    """,
  corrections: "Time,Batch,Ash,Birch,Cedar,Blank,Note\n03:00,S1,190,50,10,0,Columns swapped",
  expected: "District,Expected\nNorth,450\nSouth,550",
}
