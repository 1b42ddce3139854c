// The bar along the top of the window: the date, the takings, the orders and the forecast.
import icons { Icon }
import ../game
import ../rules/weather { Sky }
import ./order_list { OrdersButton }
import ./wording

const days_forecast = 5

pub view Almanac(on.orders) {
  live today = game.world.works.day()
  live hour = game.world.works.hour()
  live forecast = List.filled_by(days_forecast, ahead => game.world.works.sky(ahead))
  live coins = game.world.yard.coins

  <header class="almanac">
    <div class="panel title">
      <h1>"Gates of the Salt Pans"</h1>
      <p class="row">
        <span class="date">"Day {@today + 1}, {@hour.zero_pad(2)}:00"</span>
        <span class="coins end" data-tip="Earned from the heaps that have been shipped">
          {wording.coins(@coins)}
        </span>
      </p>
    </div>
    <OrdersButton on.open={on.orders()}/>
    <ol class="panel forecast" aria-label="Forecast">
      for ahead, sky in @forecast key ahead {
        <li class="sky-{sky.name}" data-tip={sky.label}>
          <SkyIcon sky={sky}/>
          <small>
            if ahead == 0 { "Today" } else { "Day {@today + ahead + 1}" }
          </small>
          <span class="sr-only">{sky.label}</span>
        </li>
      }
    </ol>
  </header>
}

view SkyIcon(sky: Sky) {
  match sky {
    :sunny => <Icon name={icons.sun}/>
    :windy => <Icon name={icons.wind}/>
    :cloudy => <Icon name={icons.cloud}/>
    :shower => <Icon name={icons.cloud_drizzle}/>
    :storm => <Icon name={icons.cloud_rain_wind}/>
  }
}
