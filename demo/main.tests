expect preview("one\ntwo") == `"one\ntwo"`
expect preview("x".repeat(61)) == "\"{"x".repeat(60)}\"..."
expect not preview([27, '[', '2', 'J']).has(27)
expect preview("x" + "é".repeat(30)) == "\"x{"é".repeat(29)}\"..."
