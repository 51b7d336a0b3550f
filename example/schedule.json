{
  "runway":         [0, 0, 0, 0, 0, 0, 4, 4, 4, 3, 4, 4, 4, 4, 4, 4, 4, 4, 4, 4, 4, 4, 4, 0],
  "terminals": {
    "T1": {
      "arrivals":   [0, 0, 0, 0, 0, 0, 2, 2, 2, 1, 2, 2, 2, 2, 2, 2, 2, 2, 2, 2, 2, 2, 2, 0],
      "departures": [0, 0, 0, 0, 0, 0, 2, 2, 2, 2, 2, 2, 2, 2, 2, 2, 2, 2, 2, 2, 2, 2, 2, 0]
    },
    "T2": {
      "arrivals":   [0, 0, 0, 0, 0, 0, 2, 2, 2, 2, 2, 2, 2, 2, 2, 2, 2, 2, 2, 2, 2, 2, 2, 0],
      "departures": [0, 0, 0, 0, 0, 0, 2, 2, 2, 2, 2, 2, 2, 2, 2, 2, 2, 2, 2, 2, 2, 2, 2, 0]
    }
  },
  "slots": {
    "A8":  {"hour": 8,  "kind": "arrival",   "carrier": "AF", "terminal": "T1"},
    "B8":  {"hour": 8,  "kind": "arrival",   "carrier": "KL", "terminal": "T1"},
    "A9":  {"hour": 9,  "kind": "arrival",   "carrier": "BA", "terminal": "T2"},
    "B9":  {"hour": 9,  "kind": "arrival",   "carrier": "BA", "terminal": "T2"},
    "D9":  {"hour": 9,  "kind": "departure", "carrier": "AF", "terminal": "T1"},
    "A10": {"hour": 10, "kind": "arrival",   "carrier": "KL", "terminal": "T1"}
  }
}
