11d2facc
{"schedule":{"runway":[9,9,9,9,9,9,9,9,9,9,9,9,9,9,9,9,9,9,9,9,9,9,9,9],"terminals":{"T1":{"arrivals":[3,3,3,3,3,3,3,3,3,3,3,3,3,3,3,3,3,3,3,3,3,3,3,3],"departures":[3,3,3,3,3,3,3,3,3,3,3,1,3,3,3,3,3,3,3,3,3,3,3,3]},"T2":{"arrivals":[3,3,3,3,3,3,3,3,3,3,3,3,3,3,3,3,3,3,3,3,3,3,3,3],"departures":[3,3,3,3,3,3,3,3,3,3,3,3,3,3,3,3,3,3,3,3,3,3,3,3]}},"slots":{"A8":{"hour":8,"kind":"arrival","carrier":"AF","terminal":"T1"},"D9":{"hour":9,"kind":"departure","carrier":"AF","terminal":"T1"},"A10":{"hour":10,"kind":"arrival","carrier":"BA","terminal":"T2"},"D11":{"hour":11,"kind":"departure","carrier":"BA","terminal":"T2"},"A12":{"hour":12,"kind":"arrival","carrier":"KL","terminal":"T1"},"D13":{"hour":13,"kind":"departure","carrier":"KL","terminal":"T1"},"E10":{"hour":10,"kind":"departure","carrier":"LH","terminal":"T2"},"E11":{"hour":11,"kind":"departure","carrier":"LH","terminal":"T2"}}},"trades":[{"id":1,"cycle":{"slots":["A10","A8"]}},{"id":1,"cycle":{"slots":["D11","D9"]}}],"highest_id":1001}