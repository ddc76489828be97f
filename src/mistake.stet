// Something that the editors have to mend in the portal before a site can be built from it.
pub data Mistake { message: Text }

// Everything that's wrong with a portal, so that the editors can mend it all at once.
pub data Mistakes { messages: List<Text> }
