trade_date,account,symbol,expiry,type,strike,contracts,contract_size
2027-01-06,A100,XYZ,2027-01-15,call,50,2,100
2027-01-06,B200,XYZ,2027-01-15,call,47.5,1,100
2027-01-06,A100,ABC,2027-02-19,put,12.5,10,150
2027-01-06,C300,ABC,2027-02-19,put,12.5,1,150
