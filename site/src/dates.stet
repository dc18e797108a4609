// How dates and months are written and stepped through.
import icons { Icon }
import locale
import time { Date, YearMonth }
import ../../share/calendar { first_year }

// "February 2027"
pub fn month_title(month: YearMonth) -> Text { locale.date(month.first_day(), :month_and_year) }

// "February"
pub fn month_name(month: YearMonth) -> Text { locale.month_name(month.month) }

// "Wed, Feb 3"
pub fn day_title(date: Date) -> Text {
  "{locale.date(date, :short_weekday)}, {locale.date(date, :month_and_day)}"
}

// "Mar 1, 2027", as it was in Japan.
pub fn day_of(moment: Moment) -> Text { locale.date(calendar.today(moment)) }

pub type MonthScreen = diary | own_return | ward

fn address_of(screen: MonthScreen, month: YearMonth) -> Href {
  match screen {
    :diary => "/diary?month={month}"
    :own_return => "/returns/{month}"
    :ward => "/ward?month={month}"
  }
}

// Links to the months on either side, up to `latest`.
pub view MonthStepper(screen: MonthScreen, month: YearMonth, latest: YearMonth) {
  live (previous, next) = (month.plus_months(-1), month.plus_months(1))

  <Stepper
    unit="month"
    previous={
      if @previous is some(to) and to.year >= first_year { address_of(screen, to) } else { none }
    }
    next={if @next is some(to) and to <= latest { address_of(screen, to) } else { none }}
  />
}

// "April 2026 to March 2027"
pub fn year_span(year: Int) -> Text { "April {year} to March {year + 1}" }

// Links to the years on either side, on the screen at /`section`.
pub view YearStepper(section: Str, year: Int, latest: Int) {
  <Stepper
    unit="year"
    previous={if year > first_year { "/{section}?year={year - 1}" } else { none }}
    next={if year < latest { "/{section}?year={year + 1}" } else { none }}
  />
}

view Stepper(unit: Str, previous: Href?, next: Href?) {
  <div class="stepper">
    <a
      class="button icon"
      href={previous}
      aria-label="Previous {unit}"
      aria-disabled={previous is none}
    >
      <Icon name={icons.chevron_left}/>
    </a>
    <a class="button icon" href={next} aria-label="Next {unit}" aria-disabled={next is none}>
      <Icon name={icons.chevron_right}/>
    </a>
  </div>
}
