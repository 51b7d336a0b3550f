{
  "slots": {
    "A8": {"hour": 8, "kind": "arrival", "carrier": "AF", "terminal": "T1"},
    "A9": {"hour": 9, "kind": "arrival", "carrier": "BA", "terminal": "T2"},
    "A10": {"hour": 10, "kind": "arrival", "carrier": "KL", "terminal": "T1"},
    "D9": {"hour": 9, "kind": "departure", "carrier": "AF", "terminal": "T1"}
  }
}
