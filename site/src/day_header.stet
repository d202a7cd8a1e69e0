// The heading of a screen that shows one day, with links to the others.
import icons { Icon }
import locale
import router
import time { Date }

// `path` is the screen's own, and `children` are its buttons.
pub view DayHeader(path: Href, date: Date, today: Date, children: view()) {
  <header class="day-header">
    <hgroup>
      <h1>{day_name(date, today)}</h1>
      <p>{locale.date(date, :full)}</p>
    </hgroup>
    <div class="row">
      if date != today { <a class="button ghost" href={path}>"Back to today"</a> }
      <div class="day-picker">
        <DayLink path={path} date={date.plus_days(-1)} label="Previous day">
          <Icon name={icons.chevron_left}/>
        </DayLink>
        <input
          type="date"
          aria-label="Day"
          value={date}
          on.change={router.step("{path}?day={value}")}
        />
        <DayLink path={path} date={date.plus_days(1)} label="Next day">
          <Icon name={icons.chevron_right}/>
        </DayLink>
      </div>
      children()
    </div>
  </header>
}

view DayLink(path: Href, date: Date?, label: Str, children: view()) {
  if date is some(day) {
    <a class="button icon" href="{path}?day={day}" aria-label={label}>children()</a>
  }
}

pub fn day_name(date: Date, today: Date) -> Text {
  match time.days_between(today, date) {
    -1 => "Yesterday"
    0 => "Today"
    1 => "Tomorrow"
    else => "{locale.date(date, :short_weekday)}, {locale.date(date, :month_and_day)}"
  }
}
