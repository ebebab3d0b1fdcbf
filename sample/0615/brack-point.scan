# Brack Point has gone down.
slot 2027-01-07T06:15:00Z
site 90 57
end
