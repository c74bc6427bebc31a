{"name":"Test sofa","range":{"sizes":[{"id":3,"name":"Small","seats":2,"has_chaise":false},{"id":4,"name":"Large","seats":2,"has_chaise":false}],"fabrics":[{"id":5,"name":"Moss","color":{"red":185,"green":168,"blue":140},"weave":"linen"},{"id":6,"name":"Rust","color":{"red":111,"green":143,"blue":122},"weave":"linen"}],"legs":[{"id":7,"name":"Oak","color":{"red":169,"green":121,"blue":63},"shape":"taper"},{"id":8,"name":"Steel","color":{"red":169,"green":121,"blue":63},"shape":"hairpin"}]},"cameras":[{"id":1,"name":"Front","reveals":{"size":true,"fabric":true,"legs":false},"lighting":"daylight","minutes":10},{"id":2,"name":"Side","reveals":{"size":false,"fabric":true,"legs":true},"lighting":"softbox","minutes":5}],"nodes":[{"id":17,"content":{"group":"Small"}},{"id":18,"parent":17,"content":{"group":"Moss"}},{"id":9,"parent":18,"content":{"listing":{"variant":{"size":3,"fabric":5,"legs":7},"visits":400,"is_available":true,"attachments":[{"camera":1,"name":"a.jpg"},{"camera":2,"name":"b.jpg"}]}}},{"id":10,"parent":18,"content":{"listing":{"variant":{"size":3,"fabric":5,"legs":8},"visits":50,"is_available":true,"attachments":[]}}},{"id":19,"content":{"group":"Large"}},{"id":20,"parent":19,"content":{"group":"Moss"}},{"id":13,"parent":20,"content":{"listing":{"variant":{"size":4,"fabric":5,"legs":7},"visits":200,"is_available":true,"attachments":[{"camera":1,"name":"c.jpg"}]}}},{"id":14,"parent":20,"content":{"listing":{"variant":{"size":4,"fabric":5,"legs":8},"visits":70,"is_available":true,"attachments":[]}}},{"id":21,"parent":17,"content":{"group":"Rust"}},{"id":11,"parent":21,"content":{"listing":{"variant":{"size":3,"fabric":6,"legs":7},"visits":120,"is_available":true,"attachments":[]}}},{"id":12,"parent":21,"content":{"listing":{"variant":{"size":3,"fabric":6,"legs":8},"visits":30,"is_available":true,"attachments":[]}}},{"id":22,"parent":19,"content":{"group":"Rust"}},{"id":15,"parent":22,"content":{"listing":{"variant":{"size":4,"fabric":6,"legs":7},"visits":110,"is_available":true,"attachments":[]}}},{"id":16,"parent":22,"content":{"listing":{"variant":{"size":4,"fabric":6,"legs":8},"visits":20,"is_available":true,"attachments":[]}}}],"levels":["size","fabric"],"studio":{"available":75,"setup":10,"move":15,"relight":5},"kept":{"studio":{"available":75,"setup":10,"move":15,"relight":5},"jobs":[{"shot":{"variant":{"size":3,"fabric":6,"legs":7},"camera":1},"lighting":"daylight","minutes":10},{"shot":{"variant":{"size":3,"fabric":6,"legs":7},"camera":2},"lighting":"softbox","minutes":5},{"shot":{"variant":{"size":4,"fabric":5,"legs":8},"camera":2},"lighting":"softbox","minutes":5}]},"next_id":23}
