expect line_up("", "").is_empty()
expect line_up("", "AL") == [:insert('A'), :insert('L')]
expect line_up("AL", "AL") == [:keep('A'), :keep('L')]
expect line_up("MIA", "MAAT") == [:keep('M'), :replace('I', 'A'), :keep('A'), :insert('T')]
expect line_up("KALA", "ALA") == [:delete('K'), :keep('A'), :keep('L'), :keep('A')]

// The spare letters of a long sign come last.
expect line_up("AAAA", "KA") == [:replace('A', 'K'), :keep('A'), :delete('A'), :delete('A')]
