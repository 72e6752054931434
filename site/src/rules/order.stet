// What the customer ordered, and what makes a portion fair.
pub const max_count = 100
pub const max_margin = 30

pub type Count = Int where 0 <= it <= max_count, "Give a whole number from 0 to 100."

// How far a portion may be from its intended size, in percent.
pub type Margin = Int where 1 <= it <= max_margin, "Give a whole number from 1 to 30."

// An area of the cake's top, in square millimeters.
pub type Area = Int where 0 <= it <= 1_000_000

pub table Helping | label: Str {
  small           | "Small"
  large           | "Large"
}

// How a large portion compares with a small one, which is four shares of the cake.
pub table Ratio | label: Str | large_shares: Int {
  quarter_more  | "1¼ ×"     | 5
  half_more     | "1½ ×"     | 6
  double        | "2 ×"      | 8
}

pub data Order { small: Count, large: Count, ratio: Ratio = :half_more, margin: Margin = 10 }

pub fn Order.total(self) -> Int { @small + @large }

pub fn Order.count(self, helping: Helping) -> Count {
  if helping == :small { @small } else { @large }
}

pub fn Order.shares(self, helping: Helping) -> Int {
  match helping {
    :small => 4
    :large => @ratio.large_shares
  }
}

pub fn Order.total_shares(self) -> Int { @small * @shares(:small) + @large * @shares(:large) }

// The area that a portion would have if the cake were divided perfectly.
pub fn Order.intended_area(self, helping: Helping, cake: Area) -> F64 {
  F64(cake * @shares(helping)) / F64(@total_shares())
}

// Whether a portion is further from its intended area than the margin allows. That area is a
// fraction, so both sides are multiplied by its denominator and nothing is rounded.
pub spec fn strays(order: Order, helping: Helping, area: Int, cake: Int) -> Bool {
  served = 100 * area * order.total_shares()
  intended = cake * order.shares(helping)
  served < (100 - order.margin) * intended or served > (100 + order.margin) * intended
}

// How far a portion is over (+) or under (-) its intended area, in whole percent. It's rounded to
// the nearest, except that a portion just past the margin is never rounded back inside it.
pub fn Order.percent_off(self, helping: Helping, area: Area, cake: Area) -> Int {
  require cake > 0
  claim (result.abs() > @margin) == strays(self, helping, area, cake)

  // The figure is within one point of the truth.
  spec due = cake * @shares(helping)
  claim (99 + result) * due < 100 * area * @total_shares() < (101 + result) * due

  intended = cake * @shares(helping)
  excess = 100 * (area * @total_shares() - intended)
  nearest = (2 * excess.abs() + intended) / (2 * intended)
  percent = if excess.abs() > @margin * intended { max(nearest, @margin + 1) } else { nearest }
  if excess < 0 { -percent } else { percent }
}
