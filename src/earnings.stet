// Works out what an order earns at a quoted price. Each amount is rounded against us, so that our
// staff never see more profit than there is.
import big { Integer }
import ./numbers { Price }
import ./outlays {
  Order, Route, cent, freight_charge, goods_cost, outlay, rebate_due, shipment_fee, takings,
}

// The amounts are in hundredths of the buyer's currency, and `margin` in hundredths of a percent.
pub data Earnings {
  sales: Integer,
  goods: Integer,
  rebate: Integer,
  freight: Integer,
  shipment: Integer,
  profit: Integer,
  margin: Integer,
}

pub spec fn Earnings.describe(self, price: Price, order: Order, route: Route) -> Bool {
  sales = takings(price.units, order, route)
  is_rounded_down(@sales.value(), sales, cent(route))
    and is_rounded_up(@goods.value(), goods_cost(order, route), cent(route))
    and is_rounded_down(@rebate.value(), rebate_due(order), cent(route))
    and is_rounded_up(@freight.value(), freight_charge(order, route), cent(route))
    and is_rounded_up(@shipment.value(), shipment_fee(route), cent(route))
    and @profit.value()
      == @sales.value() - @goods.value() + @rebate.value() - @freight.value() - @shipment.value()
    and is_rounded_down(@margin.value(), (sales - outlay(order, route)) * 10_000, sales)
}

spec fn is_rounded_down(quotient: Int, dividend: Int, divisor: Int) -> Bool {
  quotient * divisor <= dividend < quotient * divisor + divisor
}

spec fn is_rounded_up(quotient: Int, dividend: Int, divisor: Int) -> Bool {
  quotient * divisor - divisor < dividend <= quotient * divisor
}

pub fn of(price: Price, order: Order, route: Route) -> Earnings {
  require price > 0
  claim result.describe(price, order, route)

  // It never shows more profit than the order earns.
  claim result.profit.value() * cent(route)
      <= takings(price.units, order, route) - outlay(order, route) by {
    profit_is_not_overstated(result, price, order, route)
  }

  costs = order.costs(route)
  parts = route.parts_per_cent()
  exact_sales = costs.takings_per_step.mul_int(price.units)
  sales = divide_down(exact_sales, parts)
  goods = divide_up(costs.goods, parts)
  rebate = divide_down(costs.rebate, parts)
  freight = divide_up(costs.freight, parts)
  shipment = divide_up(costs.shipment, parts)
  Earnings {
    sales,
    goods,
    rebate,
    freight,
    shipment,
    profit: sales.sub(goods).add(rebate).sub(freight).sub(shipment),
    margin: divide_down(exact_sales.sub(costs.total).mul_int(10_000), exact_sales),
  }
}

proof fn profit_is_not_overstated(earned: Earnings, price: Price, order: Order, route: Route) {
  require earned.describe(price, order, route)
  claim earned.profit.value() * cent(route)
    <= takings(price.units, order, route) - outlay(order, route)

  multiply_both_sides(
    earned.profit.value(),
    earned.sales.value()
      - earned.goods.value()
      + earned.rebate.value()
      - earned.freight.value()
      - earned.shipment.value(),
    cent(route),
  )
}

fn divide_down(dividend: Integer, divisor: Integer) -> Integer {
  proved require divisor.value() > 0
  claim is_rounded_down(result.value(), dividend.value(), divisor.value())

  dividend.div_rounded(divisor, :floor) else panic("the divisor is above 0")
}

fn divide_up(dividend: Integer, divisor: Integer) -> Integer {
  proved require divisor.value() > 0
  claim is_rounded_up(result.value(), dividend.value(), divisor.value())

  dividend.div_rounded(divisor, :ceiling) else panic("the divisor is above 0")
}
