// A session's topic, and what an observer reads of it. A topic is no part of the traffic, but it's
// masked, since no observer may see a secret or private text wherever it was typed.
import ./mask { is_hidden, mask_whole }
import ./protocol { Name, TopicText }
import ./rules { Rules }
import ./side { Both, Side }

// A session's topics are numbered from 1, so one that repeats the last is still new.
pub data Topic { number: Int, by: Name, text: TopicText }

// A topic on its way to an observer, with what each caller had declared by then. It's masked in the
// observer's own task, so that the callers don't wait for that.
pub type Banner { topic: Topic, rules: Both<Frozen<Rules>> }

pub spec fn Banner.is_of(self, topic: Topic, opener: Rules, joiner: Rules) -> Bool {
  @topic == topic and @rules.opener == opener and @rules.joiner == joiner
}

pub fn Banner.new(topic: Topic, rules: Both<Frozen<Rules>>) -> Banner { Banner { topic, rules } }

pub fn Banner.number(self) -> Int { @topic.number }

pub fn Banner.line(self) -> Text { "topic {@topic.by} {@masked_text().utf8_lossy()}" }

fn Banner.masked_text(self) -> List<u8> {
  // Exactly the secrets and private text of both callers are masked.
  claim result.size == @topic.text.size and every at, byte in @topic.text.bytes {
    result[at]
      == if any side: Side { is_hidden(@rules.of(side), @topic.text.bytes, at) } {
        '*'
      } else {
        byte
      }
  }

  text = @topic.text.bytes
  mask_whole(@rules.joiner, text, mask_whole(@rules.opener, text, text))
}
