// All that's saved in the browser, and in a file.
import json { Json }
import ./profile { Profile }

pub data Document is Json { title: Text, draft_title: Text, profile: Profile }
