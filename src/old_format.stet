// What was saved before there were fractions, when numbers were whole and not 120ths. It's
// converted as it's read, so an old bestiary needs no rewriting, and can have old and new records
// side by side.
import bytes { Bytes }
import ./catalog { Record }
import ./descent { Reach }
import ./fields { Setting }
import ./index { Outlook }
import ./numbers { one, whole }
import ./summary { FieldSummary, Summary }

pub type ValueV1 = number(Int) | text(Text)
pub type SettingV1 = inherit | replace(ValueV1) | adjust(Int) | clear

pub data ReachV1 { least: i128 = 0, most: i128 = 0 }
pub data FieldSummaryV1 { reach: ReachV1 = ReachV1 {}, hidden: Int = 0 }
pub data SummaryV1 { descendants: Int = 0, fields: Map<Text, FieldSummaryV1> = Map() }

pub data RecordV1 {
  parent: Text? = none,
  settings: Map<Text, SettingV1> = Map(),
  summary: SummaryV1 = SummaryV1 {},
} where every _, saved in summary.fields { is_possible(saved.reach) }

pub data OutlookV1 { reach: ReachV1, reads_below: Int } where is_possible(reach)

// A reach was a sum of fewer than 2^56 amounts of 64 bits.
const widest_reach = i128(1) << 119

fn is_possible(reach: ReachV1) -> Bool {
  -widest_reach <= reach.least <= widest_reach and -widest_reach <= reach.most <= widest_reach
}

pub RecordV1 is Bytes
pub OutlookV1 is Bytes

pub fn RecordV1.upgraded(take self) -> Record {
  var record = Record {
    parent: take @parent,
    summary: Summary { descendants: @summary.descendants },
  }

  for field, setting in take @settings { record.settings[field] = upgraded_setting(setting) }
  for field, saved in take @summary.fields {
    record.summary.fields[field] = FieldSummary {
      reach: saved.reach.upgraded(),
      hidden: saved.hidden,
    }
  }

  record
}

pub fn OutlookV1.upgraded(self) -> Outlook {
  Outlook { reach: @reach.upgraded(), reads_below: @reads_below }
}

fn ReachV1.upgraded(self) -> Reach { Reach { least: @least * one, most: @most * one } }

fn upgraded_setting(take setting: SettingV1) -> Setting {
  match take setting {
    :inherit => :inherit
    :replace(:number(number)) => :replace(:number(whole(number)))
    :replace(:text(text)) => :replace(
      if numbers.parse_fraction(text) is some(number) { :number(number) } else { :text(text) }
    )
    :adjust(amount) => :adjust(whole(amount))
    :clear => :clear
  }
}
