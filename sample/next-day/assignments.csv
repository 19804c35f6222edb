trade_date,account,symbol,expiry,type,strike,contracts,contract_size
2027-01-07,A100,ABC,2027-01-15,call,15,1,100
2027-01-07,E500,XYZ,2027-01-15,call,47.5,1,100
