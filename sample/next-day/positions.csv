account,email,symbol,shares
A100,ann@example.com,ABC,1520.5
E500,,XYZ,100
