{
  "number": 11,
  "results": [
    {"address": "12 Elm St, Leeds", "payment_token": "tok_a1", "outcome": "lost"},
    {"address": "31 Hill Rd, Ely", "payment_token": "tok_d0", "outcome": "lost"},
    {"address": "4 Mill Lane, York", "payment_token": "tok_b1", "outcome": "offered"}
  ]
}
