{
  "complaints": {
    "not_received": "It never came",
    "wrong_charge": "I was charged twice, or the wrong amount",
    "not_as_described": "It came broken, or isn't what I ordered",
    "canceled": "I canceled it or sent it back, and I'm still charged",
    "not_mine": "I didn't make this purchase"
  },
  "questions": {
    "promised_date": {
      "ask": "Promised delivery date",
      "fact": "Promised delivery",
      "answer": {"date_if": "Was a delivery date promised?"}
    },
    "merchant_contacted": {
      "ask": "Has the cardholder contacted the merchant about it?",
      "fact": "Merchant contacted",
      "answer": "yes_no"
    },
    "charge_error": {
      "ask": "What is wrong with the charge?",
      "fact": "Error in the charge",
      "answer": {"menu": {
        "twice": "It is on this card twice",
        "paid_otherwise": "It was also paid another way",
        "amount": "The amount isn't the one agreed"
      }}
    },
    "one_purchase": {
      "ask": "Are both charges for one and the same purchase?",
      "fact": "One purchase",
      "answer": "yes_no"
    },
    "payment_proof": {
      "ask": "Does the cardholder have proof of the other payment?",
      "fact": "Proof of other payment",
      "answer": "yes_no"
    },
    "amount_receipt": {
      "ask": "Does the cardholder have a receipt that shows the agreed amount?",
      "fact": "Receipt for agreed amount",
      "answer": "yes_no"
    },
    "return_date": {
      "ask": "Date it was sent back",
      "fact": "Sent back",
      "answer": {"date_if": "Was it sent back?"}
    },
    "canceled_what": {
      "ask": "What was canceled?",
      "fact": "Canceled",
      "answer": {"menu": {
        "subscription": "A subscription or other recurring payment",
        "order": "A single order or booking"
      }}
    },
    "cancel_date": {
      "ask": "Date it was canceled or sent back",
      "fact": "Canceled on",
      "answer": "date"
    },
    "refund_promised": {
      "ask": "Did the merchant agree to a refund?",
      "fact": "Refund agreed",
      "answer": "yes_no"
    },
    "card_shared": {
      "ask": "Did the cardholder let anyone else use the card?",
      "fact": "Card shared",
      "answer": "yes_no"
    },
    "channel": {
      "ask": "Where does the statement say the card was used?",
      "fact": "Card used",
      "answer": {"menu": {
        "in_person": "In person",
        "online": "Online or in an app",
        "phone": "By phone or mail"
      }}
    }
  },
  "codes": [
    {
      "code": "C1",
      "title": "Goods or services not received",
      "complaints": ["not_received"],
      "window_days": 120,
      "conditions": [
        {"question": "promised_date", "must": {"wait_full_days": 15}},
        {"question": "merchant_contacted", "must": "be_yes"}
      ]
    },
    {
      "code": "C2",
      "title": "Defective or not as described",
      "complaints": ["not_as_described"],
      "window_days": 120,
      "min_amount": 10.00,
      "conditions": [
        {"question": "merchant_contacted", "must": "be_yes"},
        {"question": "return_date", "must": {"wait_full_days": 15}}
      ]
    },
    {
      "code": "C3",
      "title": "Canceled recurring payment",
      "complaints": ["canceled"],
      "window_days": 120,
      "conditions": [
        {"question": "canceled_what", "must": {"be_one_of": ["subscription"]}},
        {"question": "cancel_date", "must": "be_before_transaction"}
      ]
    },
    {
      "code": "C4",
      "title": "Refund not processed",
      "complaints": ["canceled"],
      "window_days": 120,
      "conditions": [
        {"question": "canceled_what", "must": {"be_one_of": ["order"]}},
        {"question": "refund_promised", "must": "be_yes"},
        {"question": "cancel_date", "must": {"wait_full_days": 15}}
      ]
    },
    {
      "code": "P1",
      "title": "Duplicate charge",
      "complaints": ["wrong_charge"],
      "window_days": 90,
      "conditions": [
        {"question": "charge_error", "must": {"be_one_of": ["twice"]}},
        {"question": "one_purchase", "must": "be_yes"}
      ]
    },
    {
      "code": "P2",
      "title": "Paid by other means",
      "complaints": ["wrong_charge"],
      "window_days": 120,
      "conditions": [
        {"question": "charge_error", "must": {"be_one_of": ["paid_otherwise"]}},
        {"question": "payment_proof", "must": "be_yes"},
        {"question": "merchant_contacted", "must": "be_yes"}
      ]
    },
    {
      "code": "P3",
      "title": "Incorrect amount",
      "complaints": ["wrong_charge"],
      "window_days": 90,
      "conditions": [
        {"question": "charge_error", "must": {"be_one_of": ["amount"]}},
        {"question": "amount_receipt", "must": "be_yes"}
      ]
    },
    {
      "code": "F1",
      "title": "Fraud, card present",
      "complaints": ["not_mine"],
      "window_days": 120,
      "conditions": [
        {"question": "card_shared", "must": "be_no"},
        {"question": "channel", "must": {"be_one_of": ["in_person"]}}
      ]
    },
    {
      "code": "F2",
      "title": "Fraud, card not present",
      "complaints": ["not_mine"],
      "window_days": 120,
      "conditions": [
        {"question": "card_shared", "must": "be_no"},
        {"question": "channel", "must": {"be_one_of": ["online", "phone"]}}
      ]
    }
  ]
}
