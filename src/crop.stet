// A crop's stages of growth, which repeat every year.
import time
import ./levels { Levels }
import ./units { Name, Percent }

// The crop's use of water, as a multiple of the reference evaporation.
pub type Coefficient = Decimal(2) where 0 <= it <= 2

// A stage begins on this day of this month, and lasts until the next one does.
pub data Stage {
  name: Name,
  month: time.Month,
  day: time.Day,
  coefficient: Coefficient,
  begin_percent: Percent? = none,
  fill_percent: Percent = 100,
}
  where time.Date.of(2000, month, day) is not none, "has to begin on a day of the calendar",
    (begin_percent else fill_percent) <= fill_percent, "has begin_percent over fill_percent"

pub fn Stage.levels(self) -> Levels {
  Levels { begin: @begin_percent else @fill_percent, fill: @fill_percent }
}

pub type Crop = List<Stage> where is_in_order(it), "needs a stage or more, in the calendar's order"

fn is_in_order(stages: [Stage]) -> Bool {
  stages.size >= 1 and every i in 1..stages.size {
    (stages[i - 1].month, stages[i - 1].day) < (stages[i].month, stages[i].day)
  }
}

spec fn Stage.has_begun_by(self, month: Int, day: Int) -> Bool {
  @month < month or (@month == month and @day <= day)
}

// Until the year's first stage begins, the crop is still in last year's final one.
pub fn stage_on(crop: Crop, date: time.Date) -> read Stage {
  // It's the latest stage to have begun this year, if any has.
  claim crop.has(result)
  claim every stage in crop {
    if stage.has_begun_by(date.month, date.day) {
      result.has_begun_by(date.month, date.day) and stage.has_begun_by(result.month, result.day)
    }
  }

  claim result.has_begun_by(date.month, date.day) or result == crop[crop.size - 1]

  latest = crop.find_last_where(stage => (stage.month, stage.day) <= (date.month, date.day))
  crop[latest else crop.size - 1]
}
