// The sizes of tournament that there are to choose from.
import json { Json }
import ./schedule { TeamCount }

pub table League | title: Str       | team_count: TeamCount | max_comments: Int {
  garage         | "Garage Cup"     | 3                     | 2
  county         | "County League"  | 4                     | 3
  national       | "National Final" | 5                     | 4
  world          | "World Series"   | 6                     | 6
}

pub League is Json
