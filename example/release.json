{
  "number": 12,
  "seed": "example-only-5b1e9c07",
  "household_limit": 1,
  "stock": [
    {"size": "M", "color": "moss", "quantity": 2},
    {"size": "L", "color": "rust", "quantity": 1}
  ],
  "entries": [
    {"id": "ann", "address": "12 Elm St, Leeds", "payment_token": "tok_a1",
     "choices": [{"size": "M", "color": "moss"}, {"size": "L", "color": "rust"}]},
    {"id": "bo", "address": "4 Mill Lane, York", "payment_token": "tok_b1",
     "choices": [{"size": "M", "color": "moss"}, {"size": "L", "color": "rust"}]},
    {"id": "bo2", "address": "4, MILL LANE YORK", "payment_token": "tok_b2",
     "choices": [{"size": "M", "color": "moss"}, {"size": "L", "color": "rust"}]},
    {"id": "bo3", "address": "90 Dock Rd, Hull", "payment_token": "tok_b2",
     "choices": [{"size": "L", "color": "rust"}]},
    {"id": "cy", "address": "7 Quay St, Bath", "payment_token": "tok_c1",
     "choices": [{"size": "M", "color": "moss"}]},
    {"id": "dee", "address": "31 Hill Rd, Ely", "payment_token": "tok_d1",
     "choices": [{"size": "L", "color": "rust"}, {"size": "M", "color": "moss"}]},
    {"id": "eli", "address": "2 Park Row, Rye", "payment_token": "tok_e1",
     "choices": [{"size": "M", "color": "moss"}]},
    {"id": "flo", "address": "8 Kiln Way, Looe", "payment_token": "tok_f1",
     "choices": [{"size": "XS", "color": "moss"}]}
  ]
}
