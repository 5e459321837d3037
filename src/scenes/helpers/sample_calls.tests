// What the tests type, with one answer on each line.

pub const statement = "It never came.\n"

// These two are choices at "What next?".
pub const finish = "1\n"
pub const refer = "4\n"

// The date, the amount and the merchant, for the desk in March.
pub const february_charge = "2026-02-01\n49.90\nLamp Shop\n"

// The lamp never came, and its answers qualify for C1. The statement comes next.
pub const never_came = february_charge + "1\ny\n2026-03-01\ny\n"

// The date, the amount and the merchant, for the desk in January.
pub const january_charge = "2027-01-02\n49.90\nLamp Shop\n"

// The lamp never came, and a date was promised. That date comes next.
pub const promised_for = january_charge + "1\ny\n"

// The lamp was charged wrongly on 7 January. The error in the charge comes next.
pub const charged_wrongly = "2027-01-07\n49.90\nLamp Shop\n2\n"

// The lamp never came, and the input ends there. The case is open, and ready at once.
pub const cut_short_call = january_charge + "1\n"

// Resumes that case, and closes it with C1.
pub const call_back_for_c1 = "y\nn\ny\n" + statement + finish

// The lamp was promised for 6 January, so the call is referred and its case waits until the 22nd.
pub const waiting_call = promised_for + "2027-01-06\n" + statement + finish

// The lamp was charged twice, which closes the case with P1.
pub const duplicate_call = charged_wrongly + "1\ny\nI was charged twice.\n" + finish

// This is like `duplicate_call`, for another merchant.
pub const cafe_call = "2027-01-07\n12.00\nOak Cafe\n2\n1\ny\nBilled two times.\n" + finish

// This is like `cut_short_call`, for a rug that was charged on 3 May.
pub const cut_short_in_may = "2027-05-03\n5.00\nRug Shop\n1\n"

// The wait is over, but the merchant wasn't contacted. The statement comes next.
pub const not_contacted_call = "2026-12-20\n49.90\nLamp Shop\n1\ny\n2026-12-10\ny\nn\n"

// Resumes the case of `waiting_call`, and corrects its promised date. The yes comes next.
pub const later_promise = "n\n6\ny\n2027-01-20\n"
