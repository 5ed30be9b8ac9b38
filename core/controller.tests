pub fn set_exits(edit controller: Controller, exits: Exits) { controller.exits = exits }
