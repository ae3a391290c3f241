[
  {
    "title": "Services",
    "is_mandatory": false,
    "preferred": "The Supplier shall provide the Services with reasonable skill and care, and in accordance with the Order Form.",
    "alternatives": [],
    "guidance": "",
    "headings": [
      {
        "id": 1,
        "text": "Services"
      }
    ]
  },
  {
    "title": "Payment",
    "is_mandatory": true,
    "preferred": "The Customer shall pay each invoice within 30 days of receiving it. Overdue amounts bear interest at 1% a month.",
    "alternatives": [
      {
        "id": 1,
        "text": "The Customer shall pay each invoice within 45 days of receiving it. Overdue amounts bear interest at 1% a month."
      }
    ],
    "guidance": "Offer 45 days only if they ask. Anything longer needs Finance to agree.",
    "headings": [
      {
        "id": 1,
        "text": "Payment"
      }
    ]
  },
  {
    "title": "Confidentiality",
    "is_mandatory": true,
    "preferred": "Each party shall keep the other's Confidential Information secret, use it only to perform this Agreement, and disclose it only to staff and advisers who need to know it.",
    "alternatives": [],
    "guidance": "",
    "headings": [
      {
        "id": 1,
        "text": "Confidentiality"
      }
    ]
  },
  {
    "title": "Intellectual property",
    "is_mandatory": true,
    "preferred": "The Supplier owns the Services and all intellectual property in them. The Customer owns its data.",
    "alternatives": [],
    "guidance": "",
    "headings": [
      {
        "id": 1,
        "text": "Intellectual property"
      }
    ]
  },
  {
    "title": "Limit of liability",
    "is_mandatory": true,
    "preferred": "Each party's total liability under this Agreement is limited to the fees paid in the 12 months before the claim arose. Neither party is liable for indirect or consequential loss.",
    "alternatives": [],
    "guidance": "Our insurance covers up to twice a year's fees. The limit has to apply to both sides.",
    "headings": [
      {
        "id": 1,
        "text": "Limit of liability"
      }
    ]
  },
  {
    "title": "Data protection",
    "is_mandatory": true,
    "preferred": "The Supplier shall process personal data only on the Customer's written instructions, as set out in the Data Processing Addendum.",
    "alternatives": [],
    "guidance": "",
    "headings": [
      {
        "id": 1,
        "text": "Data protection"
      }
    ]
  },
  {
    "title": "Termination",
    "is_mandatory": false,
    "preferred": "Either party may terminate this Agreement by written notice if the other commits a material breach and does not remedy it within 30 days.",
    "alternatives": [],
    "guidance": "",
    "headings": [
      {
        "id": 1,
        "text": "Termination"
      }
    ]
  },
  {
    "title": "Governing law",
    "is_mandatory": true,
    "preferred": "This Agreement is governed by the laws of England and Wales, whose courts have exclusive jurisdiction.",
    "alternatives": [
      {
        "id": 1,
        "text": "This Agreement is governed by the laws of the State of New York, whose courts have exclusive jurisdiction."
      }
    ],
    "guidance": "",
    "headings": [
      {
        "id": 1,
        "text": "Governing law"
      }
    ]
  }
]
