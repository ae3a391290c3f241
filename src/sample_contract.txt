1. The Supplier shall provide the Services with reasonable skill and care, and in accordance with the Order Form.

2. The Customer shall pay each undisputed invoice within 90 days of receiving it. Overdue amounts bear no interest.

3. Each party shall keep the other's Confidential Information secret, use it only to perform this Agreement,
and disclose it only to staff and advisers who need to know it.

4. The Supplier owns the Services and all intellectual property in them. The Customer owns its data.

5. The Supplier's total liability under this Agreement is limited to five times the fees paid in the 36 months before the claim arose. The Customer is not liable for indirect or consequential loss.

6. The Customer and its auditors may enter the Supplier's premises at any time, without warning, to inspect its systems and records.

7. Either party may terminate this Agreement by written notice if the other commits a material breach and does not remedy it within 30 days.

8. This Agreement is governed by the laws of the State of New York, whose courts have exclusive jurisdiction.
