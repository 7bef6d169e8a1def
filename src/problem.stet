// The reasons why a case can't be assessed.
import time { Date }

pub type Problem =
  | unknown_part(Text)
  | repeated_part(Text)
  | contains_itself(List<Text>)  // Each part contains the next, and the last contains the first.
  | repeated_forecast(product: Text, issued: Date)
  | forecast_of_the_past(product: Text, issued: Date)
  | forecast_after_cut(product: Text, issued: Date)
  | not_by_order(product: Text)
  | order_of_the_past(product: Text, placed: Date)
  | canceled_before_placed(product: Text, placed: Date)
  | order_after_cut(product: Text, placed: Date)
  | canceled_after_cut(product: Text, placed: Date)
  | delivered_beyond_orders(product: Text, delivered: Int, ordered: Int)
  | delivered_beyond_demand(part: Text, delivered: Int, demand: Int)
  | no_cut(Date)
  | removal_not_before_cut(part: Text, cut_on: Date)
  | too_large

pub Problem is Shown {
  fn text(self) -> Text {
    match self {
      :unknown_part(name) => "\"{name}\" isn't among the parts"
      :repeated_part(name) => "\"{name}\" is among the parts twice"
      :contains_itself(names) => "a part contains itself: {(names + names[..1]).join(" > ")}"
      :repeated_forecast(product, issued) => "\"{product}\" has two forecasts issued on {issued}"
      :forecast_of_the_past(product, issued) => {
        "the forecast for \"{product}\" issued on {issued} has demand that's due before that day"
      }
      :forecast_after_cut(product, issued) => {
        "the forecast for \"{product}\" issued on {issued} is later than the cut"
      }
      :not_by_order(product) => "\"{product}\" has an order, but doesn't go by order"
      :order_of_the_past(product, placed) => {
        "the order for \"{product}\" placed on {placed} is due before that day"
      }
      :canceled_before_placed(product, placed) => {
        "the order for \"{product}\" placed on {placed} was canceled before that day"
      }
      :order_after_cut(product, placed) => {
        "the order for \"{product}\" placed on {placed} is later than the cut"
      }
      :canceled_after_cut(product, placed) => {
        "the order for \"{product}\" placed on {placed} was canceled after the cut"
      }
      :delivered_beyond_orders(product, delivered, ordered) => {
        "\"{product}\" has {delivered} delivered, but only {ordered} on orders that stand"
      }
      :delivered_beyond_demand(name, delivered, demand) => {
        "\"{name}\" has {delivered} delivered, but a demand of only {demand}, past and future: "
          + "forecasts must include delivered units"
      }
      :no_cut(date) => "no forecast was issued on {date}, the day of the cut"
      :removal_not_before_cut(name, date) => {
        "\"{name}\" was removed under a cut on {date}, which isn't before this one"
      }
      :too_large => "a quantity or an amount is too large to work out exactly"
    }
  }
}
