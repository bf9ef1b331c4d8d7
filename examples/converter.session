{"at":"2027-01-07T10:00:00Z","code_address":134512640,"removed":[],"added":[{"span":"08048000-08148000","access":"r-xp","file":{"device":"08:01","inode":10},"name":"/opt/convert"},{"span":"08148000-10000000","access":"rw-p","name":"[heap]"},{"span":"bffdf000-c0000000","access":"rw-p","name":"[stack]"}]}
{"at":"2027-01-07T10:00:30Z","code_address":134512640,"removed":[],"added":[{"span":"60000000-b0000000","access":"rw-p","name":""}]}
{"at":"2027-01-07T10:01:00Z","code_address":134512640,"removed":["60000000-b0000000"],"added":[]}
{"at":"2027-01-07T10:01:30Z","code_address":134512640,"removed":[],"added":[{"span":"6fff0000-b0000000","access":"rw-p","name":""}]}
{"at":"2027-01-07T10:02:00Z","code_address":134512640,"removed":["6fff0000-b0000000"],"added":[{"span":"6fff0000-70000000","access":"rw-p","name":""},{"span":"a0000000-a0010000","access":"r-xp","file":{"device":"08:01","inode":11},"name":"/opt/lens.so"}]}
{"at":"2027-01-07T10:02:30Z","code_address":134512640,"removed":["6fff0000-70000000"],"added":[{"span":"30000000-70000000","access":"rw-p","name":""}]}
{"at":"2027-01-07T10:03:00Z","code_address":134512640,"removed":[],"added":[]}
