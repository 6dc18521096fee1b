operator,email,start,end
Ann Lee,ann@lab.example,2027-01-04T06:00:00+01:00,2027-01-04T14:00:00+01:00
Ben Okafor,ben@lab.example,2027-01-04T14:00:00+01:00,2100-01-01T00:00:00+01:00
