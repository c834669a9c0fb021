copy,record,status,title,author,subject
A1,101,available,,,
A2,102,available,,,
A3,103,out,,,
A4,104,available,,,
B1,978-0-684-80122-3,available,,,
B2,106,available,,,
B3,107,available,,,
B4,108,available,,,
B5,108,lost,,,
C1,109,available,,,
C2,,available,The GED study guide,,Education
