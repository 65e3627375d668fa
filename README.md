# Answer sheet scanner
A simulated mark-reading scanner, for testing an exam board's intake software over TCP.
