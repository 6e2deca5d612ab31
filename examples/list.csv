Address,City,ZIP
"12 Elm St, Rear",Cleveland,44101
"40 Oak Ave
Apt 2",Cleveland,44101-2210
7 Main St,Cleveland,441021234

9 High St,Boston,2134
Route 4,Box,10250,Dayton,45402
3 Mill Rd,Marietta,45750
