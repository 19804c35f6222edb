account,email,symbol,shares
A100,ann@example.com,XYZ,150
A100,ann@example.com,ABC,20.5
B200,bo@example.com,XYZ,100
C300,cy@example.com,,
D400,di@example.com,XYZ,-300
