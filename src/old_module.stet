// Asks the old Python module for its waits, to compare with. old_module.py answers the port.
import glue
import tasks
import ./network { Network }
import ./timeline { Timeline }

pub data Booking { start: Int, end: Int, equipment: List<Text> }

pub port OldModule {
  // For each booking, the positions of those that it has to wait for.
  freeze(bookings: [Booking]) readonly -> List<List<Size>> fails glue.LibraryError
}

pub data Unusable { reason: Text }

// Nothing is proved about the Python, so its answer is checked like any other set of waits.
pub fn frozen_network(timeline: Timeline) -> Network {
  claim if succeeds { identical(result.timeline, timeline) }

  // It's asked about the planned times.
  claim before OldModule.freeze(asked) {
    asked.size == timeline.activities.size and every at, activity in timeline.activities {
      asked[at].start == activity.planned.start and asked[at].end == activity.planned.end
    }
  }

  // The waits are just those that it gave, along with the timeline's own.
  claim OldModule.freeze.calls.size <= 1
  claim if succeeds {
    any OldModule.freeze(_) returned waits { result.is_made_of(waits) }
  }

  bookings = timeline.activities.map(activity => Booking {
    start: activity.planned.start,
    end: activity.planned.end,
    equipment: activity.uses.keys().map(kind => timeline.equipment[kind].name),
  })

  // Only an exception comes back as a failure. If the Python goes wrong in any other way, the call
  // panics, so it has a task of its own.
  answer = tasks.isolated(() => OldModule.freeze(bookings)) catch e {
    fail match e {
      glue.LibraryError(error) => Unusable { reason: error.message }
      tasks.StopReport(_) => Unusable { reason: "it crashed, or its answer wasn't a list of waits" }
    }
  }

  Network.checked(timeline, answer)
    else fail Unusable { reason: "its waits don't fit the timeline" }
}
