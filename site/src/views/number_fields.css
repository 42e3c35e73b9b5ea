.whole { width: 4.75rem }
