// The order that's being worked on, which is written in the sky.
import ./rules/order { Order }
import ./slice { Slice }

pub view Docket(order: Order, heading: Str) {
  <section class="docket" aria-label="The order">
    <Slice rings={order.rings}/>
    <div>
      <p class="eyebrow">{heading}</p>
      <h2>{order.title}</h2>
      <p class="patron">"for {order.patron}"</p>
    </div>
    <p class="note">"“{order.note}”"</p>
  </section>
}
