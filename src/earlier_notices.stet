// Mail as earlier releases queued it. This is only read, so that what's waiting still gets sent.
import json { Json }
import time { Date }
import ./cover_news { CoverNews }
import ./notices { Topic }

pub data NoticeV1 {
  to_id: Text,
  news: NewsV1,
  hire_name: Text,
  hire_id: Text? = none,
  by_id: Text? = none,
  tenth_day: Date? = none,
}

pub NoticeV1 is Json { is_saved = true }

pub type NewsV1 =
  | asked
  | released
  | accepted
  | buddy_lost
  | declined
  | declined_unheard
  | cover(CoverNews, Date)
  | days_cost_buddy
  | days_cost_buddy_unheard

pub NewsV1 is Json { is_saved = true }

pub fn NewsV1.upgraded(self, tenth_day: Date?) -> Topic {
  match self {
    :asked => :buddy(:asked, tenth_day)
    :released => :buddy(:released, tenth_day)
    :accepted => :buddy(:accepted, tenth_day)
    :buddy_lost => :buddy(:buddy_lost, tenth_day)
    :declined => :buddy(:declined, tenth_day)
    :declined_unheard => :buddy(:declined_for_others, tenth_day)
    :days_cost_buddy => :buddy(:days_cost_buddy, tenth_day)
    :days_cost_buddy_unheard => :buddy(:days_cost_buddy_for_others, tenth_day)
    :cover(news, day) => :cover(news, day)
  }
}
