// A line and its chain of states. The invoice gives it the first, and each correction one more.
import sql { Row }
import ./money { Currency, Rate }
import ./pricing { Amounts, Terms }

// Versions count from 1.
pub data State is Row { version: Int, terms: Terms, amounts: Amounts }

// A line in one of its states. The currency and the rate are its invoice's.
pub data Line is Row { line_id: Int, currency: Currency, exchange_rate: Rate, state: State }
