{
  "site/src/account_screen.Say.title: Your account": "Tài khoản của bạn",
  "site/src/account_screen.Say.name: Your name": "Tên của bạn",
  "site/src/account_screen.Say.rename: Change name": "Đổi tên",
  "site/src/account_screen.Say.renamed: Your name has been changed.": "Đã đổi tên của bạn.",
  "site/src/account_screen.Say.old_password: Current password": "Mật khẩu hiện tại",
  "site/src/account_screen.Say.new_password: New password": "Mật khẩu mới",
  "site/src/account_screen.Say.change_password: Change password": "Đổi mật khẩu",
  "site/src/account_screen.Say.password_changed: Your password has been changed.": "Đã đổi mật khẩu của bạn.",
  "site/src/analysis_columns.Say.makeup: Makeup": "Thành phần",
  "site/src/app.Say.go_home: Go to the register": "Về sổ men",
  "site/src/batch_fields.Say.source: Where this batch came from": "Nguồn gốc của lô này",
  "site/src/batch_fields.Say.total: These add up to {figure}%.": "Tổng cộng {figure}%.",
  "site/src/batch_fields.Say.the_rest: The rest burns off in the kiln, or isn't tracked.": "Phần còn lại mất khi nung hoặc không được theo dõi.",
  "site/src/batch_table.Say.batches: Batches": "Các lô",
  "site/src/batch_table.Say.batch: Batch": "Lô",
  "site/src/batch_table.Say.numbered: Batch {number}": "Lô {number}",
  "site/src/batch_table.Say.in_use: In use": "Đang dùng",
  "site/src/batch_table.Say.marked: Mistyped": "Ghi nhầm",
  "site/src/batch_trails.Say.title: Where each batch went": "Từng lô đã dùng vào đâu",
  "site/src/batch_trails.Say.about: Every potter's buckets, with the empty ones, since their pots may be waiting.": "Xô của tất cả mọi người, kể cả xô đã hết, vì đồ đã nhúng có thể còn chờ nung.",
  "site/src/batch_trails.Say.about_yours: Only your own buckets are listed and counted, with the empty ones. The keeper sees everyone's.": "Chỉ liệt kê và đếm các xô của bạn, kể cả xô đã hết. Trưởng lò xem được xô của mọi người.",
  "site/src/batch_trails.Say.batch: Batch {number}": "Lô {number}",
  "site/src/batch_trails.Say.nothing: No bucket in the book was mixed from this batch.": "Trong sổ không có xô nào pha từ lô này.",
  "site/src/batch_trails.Say.nothing_of_yours: No bucket of yours in the book was mixed from this batch.": "Trong sổ không có xô nào của bạn pha từ lô này.",
  "site/src/batch_trails.Say.counts: {total, plural, one {# bucket} other {# buckets}}, {not_empty} not empty.": "{total, plural, other {# xô}}, {not_empty} xô chưa hết.",
  "site/src/batch_trails.Say.buckets_of: Buckets from batch {number}": "Các xô pha từ lô {number}",
  "site/src/batch_trails.Say.numbered: Bucket {number}": "Xô {number}",
  "site/src/batch_trails.Say.bucket: Bucket": "Xô",
  "site/src/batch_trails.Say.glaze: Glaze": "Men",
  "site/src/batch_trails.Say.standing: Standing": "Tình trạng",
  "site/src/batch_trails.Say.contents: Contents": "Men trong xô",
  "site/src/batch_trails.Say.loads: Loads": "Mẻ nung",
  "site/src/batch_trails.Say.empty: Empty": "Đã hết",
  "site/src/batch_trails.Say.not_empty: Not empty": "Chưa hết",
  "site/src/batch_trails.Say.no_loads: None": "Chưa có",
  "site/src/bucket_form.Say.record: Record a bucket": "Ghi một xô men",
  "site/src/bucket_form.Say.about: Pick the batch of each material that went into it. What's in a bucket can't be changed later.": "Hãy chọn lô đã dùng của từng nguyên liệu. Những gì có trong xô sẽ không sửa được nữa.",
  "site/src/bucket_form.Say.batch_of: Batch of {name}": "Lô {name}",
  "site/src/bucket_form.Say.batch: Batch {number}, of {day}": "Lô {number}, ngày {day}",
  "site/src/bucket_form.Say.outlook: Its standing would be:": "Tình trạng của xô sẽ là:",
  "site/src/bucket_form.Say.save: Save the bucket": "Lưu xô men",
  "site/src/bucket_form.Say.saved: This is bucket {number}. Write that on it.": "Đây là xô {number}. Hãy ghi số này lên xô.",
  "site/src/bucket_list.Say.title: Buckets": "Các xô men",
  "site/src/bucket_list.Say.about: Each has its own standing, which a new batch or a change to the recipe doesn't affect.": "Mỗi xô có tình trạng riêng, không đổi khi có lô mới hay khi sửa bài men.",
  "site/src/bucket_list.Say.none_yet: No bucket of this glaze has been recorded yet.": "Men này chưa có xô nào được ghi.",
  "site/src/bucket_list.Say.numbered: Bucket {number}": "Xô {number}",
  "site/src/bucket_list.Say.empty: Empty": "Đã hết",
  "site/src/bucket_list.Say.passed: Approved by tile {number}.": "Được duyệt theo mẫu {number}.",
  "site/src/bucket_list.Say.failed: Refused by tile {number}.": "Không được duyệt theo mẫu {number}.",
  "site/src/bucket_list.Say.has_run: Its makeup is exactly that of tile {number}, which failed or had its approval withdrawn.": "Thành phần giống hệt mẫu {number}, là mẫu không đạt hoặc đã bị thu hồi phê duyệt.",
  "site/src/bucket_list.Say.marked_bucket: A tile like it passed, but the bucket's own figures are wrong. Record it again with the right batch.": "Có mẫu giống xô này đã đạt, nhưng số liệu của chính xô này bị sai. Hãy ghi lại xô với lô đúng.",
  "site/src/bucket_list.Say.no_tile: No tile that still counts has its materials and is within the tolerance of it.": "Không có mẫu còn hiệu lực nào cùng nguyên liệu và nằm trong dung sai so với xô này.",
  "site/src/bucket_list.Say.mark_empty: Mark it empty": "Đánh dấu đã hết",
  "site/src/bucket_list.Say.mark_empty_of: Mark bucket {number} empty": "Đánh dấu đã hết xô {number}",
  "site/src/bucket_list.Say.not_empty: It isn't empty": "Chưa hết",
  "site/src/bucket_list.Say.not_empty_of: Bucket {number} isn't empty": "Xô {number} chưa hết",
  "site/src/changes.Say.new_batch: {name} went from batch {was} to batch {now}.": "{name} đã chuyển từ lô {was} sang lô {now}.",
  "site/src/changes.Say.reweighed: {name} went from {was} to {now}.": "{name} đã đổi từ {was} thành {now}.",
  "site/src/changes.Say.added: {name} was added.": "Đã thêm {name}.",
  "site/src/changes.Say.removed: {name} was taken out.": "Đã bỏ {name}.",
  "site/src/comparison.Say.label: Makeup against the tested tile": "Thành phần so với mẫu đã nung thử",
  "site/src/comparison.Say.component: Component": "Thành phần",
  "site/src/comparison.Say.tested: Tested %": "Mẫu %",
  "site/src/comparison.Say.now: Now %": "Nay %",
  "site/src/comparison.Say.shift: Shift": "Độ lệch",
  "site/src/comparison.Say.limit: Tolerance": "Dung sai",
  "site/src/comparison.Say.result: Result": "Kết quả",
  "site/src/comparison.Say.within: Within": "Đạt",
  "site/src/comparison.Say.over: Over by {amount}": "Vượt {amount}",
  "site/src/comparison.Say.just_over: Just over": "Chớm vượt",
  "site/src/firings_screen.Say.title: Test firings": "Các lần nung thử",
  "site/src/firings_screen.Say.about: These tiles are waiting for your verdict, oldest first.": "Các mẫu đang chờ bạn đánh giá, mẫu nộp trước xếp trước.",
  "site/src/firings_screen.Say.empty: No tiles are waiting.": "Không có mẫu nào đang chờ.",
  "site/src/firings_screen.Say.tile: Tile {number}, handed in by {potter} on {day}": "Mẫu {number}, {potter} nộp ngày {day}",
  "site/src/firings_screen.Say.every_glaze: Every glaze": "Tất cả các men",
  "site/src/forecast.Say.title: If you save this": "Nếu bạn lưu",
  "site/src/forecast.Say.no_change: No approval would change.": "Không có tình trạng nào thay đổi.",
  "site/src/forecast.Say.lapses: Would need a retest": "Sẽ cần thử lại",
  "site/src/forecast.Say.returns: Would be approved again": "Sẽ được duyệt trở lại",
  "site/src/forecast.Say.approves: Would be approved": "Sẽ được duyệt",
  "site/src/forecast.Say.refuses: Would be refused": "Sẽ không được duyệt",
  "site/src/forecast.Say.bucket: Bucket {number}": "Xô {number}",
  "site/src/glaze_screen.Say.yours: Only you and the keeper can see this page.": "Chỉ bạn và trưởng lò xem được trang này.",
  "site/src/glaze_screen.Say.theirs: This is {potter}'s private recipe.": "Đây là bài men riêng của {potter}.",
  "site/src/glaze_screen.Say.change: Edit the recipe": "Sửa bài men",
  "site/src/glaze_screen.Say.delete: Delete": "Xóa",
  "site/src/glaze_screen.Say.ask_delete: Delete {name}?": "Xóa {name}?",
  "site/src/glaze_screen.Say.delete_detail: Its recipe, its test firings, its buckets and any approval will be gone for good. Loads keep their lines. Once a glaze has been judged, its name can't be used again.": "Bài men, các lần nung thử, các xô và kết quả duyệt sẽ mất vĩnh viễn. Các mẻ nung vẫn giữ nguyên những dòng đã ghi. Tên của men đã từng được đánh giá sẽ không dùng lại được.",
  "site/src/glaze_screen.Say.firings: Test firings": "Các lần nung thử",
  "site/src/glaze_screen.Say.recipe: Recipe": "Bài men",
  "site/src/glaze_table.Say.glaze: Glaze": "Men",
  "site/src/glaze_table.Say.potter: Potter": "Thợ gốm",
  "site/src/glaze_table.Say.standing: Standing": "Tình trạng",
  "site/src/layout.Say.firings: Firings": "Nung thử",
  "site/src/layout.Say.app_name: Glaze Book": "Sổ Men",
  "site/src/layout.Say.sign_in_again: Sign in again": "Đăng nhập lại",
  "site/src/layout.Say.sign_out: Sign out": "Đăng xuất",
  "site/src/layout.Say.register: Register": "Sổ chung",
  "site/src/layout.Say.my_glazes: My glazes": "Men của tôi",
  "site/src/layout.Say.materials: Materials": "Nguyên liệu",
  "site/src/layout.Say.people: People": "Thành viên",
  "site/src/layout.Say.loads: Loads": "Mẻ nung",
  "site/src/load_numbers.Say.in_loads: {count, plural, =0 {In no loads.} one {In load {numbers}.} other {In loads {numbers}.}}": "{count, plural, =0 {Chưa có trong mẻ nung nào.} other {Có trong mẻ nung {numbers}.}}",
  "site/src/loads_screen.Say.title: Kiln loads": "Các mẻ nung",
  "site/src/loads_screen.Say.about: The buckets that each firing's pots were dipped in, newest first.": "Các xô men đã dùng cho từng mẻ nung, mẻ mới nhất xếp trước.",
  "site/src/loads_screen.Say.record: Record a load": "Ghi mẻ nung",
  "site/src/loads_screen.Say.empty: No loads have been recorded yet.": "Chưa có mẻ nung nào được ghi.",
  "site/src/loads_screen.Say.numbered: Load {number}": "Mẻ {number}",
  "site/src/loads_screen.Say.load: Load": "Mẻ",
  "site/src/loads_screen.Say.day: Day": "Ngày",
  "site/src/loads_screen.Say.keeper: Keeper": "Trưởng lò",
  "site/src/loads_screen.Say.buckets: Buckets": "Các xô men",
  "site/src/makeup.Say.silica: Silica": "Silic",
  "site/src/makeup.Say.alumina: Alumina": "Nhôm",
  "site/src/makeup.Say.lime: Lime": "Vôi",
  "site/src/makeup.Say.magnesia: Magnesia": "Magie",
  "site/src/makeup.Say.alkalis: Alkalis": "Kiềm",
  "site/src/makeup.Say.iron: Iron": "Sắt",
  "site/src/mark_button.Say.mark: Mark as mistyped": "Đánh dấu ghi nhầm",
  "site/src/mark_button.Say.mark_of: Mark batch {number} as mistyped": "Đánh dấu ghi nhầm lô {number}",
  "site/src/mark_button.Say.ask_mark: Were batch {number}'s figures mistyped?": "Số liệu của lô {number} bị ghi nhầm?",
  "site/src/mark_button.Say.mark_detail: While it's marked, no tile that has it approves anything, and no bucket that has it is approved. Its figures stay, and everyone sees the mark.": "Khi còn dấu này, mẫu có lô đó không được dùng để duyệt, và xô có lô đó không được duyệt. Số liệu vẫn giữ nguyên, và mọi người đều thấy dấu.",
  "site/src/mark_button.Say.unmark: Undo the mark": "Bỏ dấu ghi nhầm",
  "site/src/mark_button.Say.unmark_of: Undo the mark on batch {number}": "Bỏ dấu ghi nhầm của lô {number}",
  "site/src/mark_button.Say.ask_unmark: Were batch {number}'s figures right after all?": "Số liệu của lô {number} thật ra là đúng?",
  "site/src/mark_button.Say.unmark_detail: Its tiles will count again, and its buckets may be approved.": "Các mẫu có lô này sẽ được tính lại, và các xô có lô này có thể được duyệt.",
  "site/src/material_screen.Say.name: Name": "Tên",
  "site/src/material_screen.Say.new_batch: Record a new batch": "Ghi lô mới",
  "site/src/material_screen.Say.about: Every batch that the village has had, newest first.": "Mọi lô làng đã dùng, lô mới nhất xếp trước.",
  "site/src/material_screen.Say.change: Edit": "Sửa",
  "site/src/material_screen.Say.is_retired: This material is retired. It stays in the recipes that have it.": "Nguyên liệu này đã ngừng dùng. Nó vẫn còn trong các bài men đã có nó.",
  "site/src/material_screen.Say.used_by: Glazes that have it": "Các men có nguyên liệu này",
  "site/src/material_screen.Say.used_by_you: Your glazes that have it": "Men của bạn có nguyên liệu này",
  "site/src/material_screen.Say.editor: Edit this material": "Sửa nguyên liệu này",
  "site/src/material_screen.Say.retire: Retired, so that it can't be added to a recipe": "Ngừng dùng, không cho thêm vào bài men nữa",
  "site/src/material_screen.Say.save: Save": "Lưu",
  "site/src/material_screen.Say.cancel: Cancel": "Hủy",
  "site/src/materials_screen.Say.title: Materials": "Nguyên liệu",
  "site/src/materials_screen.Say.about: The makeup of the batch that's in use now, by dry weight.": "Thành phần của lô đang dùng, tính theo khối lượng khô.",
  "site/src/materials_screen.Say.empty: No materials have been recorded yet.": "Chưa có nguyên liệu nào được ghi.",
  "site/src/materials_screen.Say.add: Add a material": "Thêm nguyên liệu",
  "site/src/materials_screen.Say.material: Material": "Nguyên liệu",
  "site/src/materials_screen.Say.retired: Retired": "Ngừng dùng",
  "site/src/materials_screen.Say.limits: Tolerance": "Dung sai",
  "site/src/materials_screen.Say.about_limits: An approval holds only while every component is within this many percentage points of the tile that was tested.": "Men chỉ còn được duyệt khi mọi thành phần lệch không quá chừng này điểm phần trăm so với mẫu đã nung thử.",
  "site/src/materials_screen.Say.change_limits: Change the tolerance": "Đổi dung sai",
  "site/src/my_glazes_screen.Say.title: My glazes": "Men của tôi",
  "site/src/my_glazes_screen.Say.about: Only you and the keeper can open these. Neighbors see just a name and a standing, and each bucket's number, standing and loads.": "Chỉ bạn và trưởng lò mở được các bài men này. Hàng xóm chỉ thấy tên và tình trạng, cùng số, tình trạng và các mẻ nung của từng xô.",
  "site/src/my_glazes_screen.Say.empty: Write down your first recipe, and the book will work out its makeup.": "Hãy ghi bài men đầu tiên, sổ sẽ tính thành phần giúp bạn.",
  "site/src/my_glazes_screen.Say.add: New glaze": "Men mới",
  "site/src/my_glazes_screen.Say.waiting: Tile {number} is waiting to be fired": "Mẫu {number} đang chờ nung",
  "site/src/new_batch_screen.Say.title: New batch of {name}": "Lô mới: {name}",
  "site/src/new_batch_screen.Say.about: Once it's saved, every glaze that has this material is worked out from these figures. Buckets keep the batches that they were mixed from.": "Sau khi lưu, mọi men có nguyên liệu này sẽ được tính theo các số liệu dưới đây. Các xô vẫn giữ lô đã dùng khi pha.",
  "site/src/new_batch_screen.Say.save: Put this batch in use": "Dùng lô này",
  "site/src/new_batch_screen.Say.correcting: If this corrects a mistyped batch, mark that one as mistyped once you've saved this.": "Nếu lô này sửa cho một lô bị ghi nhầm, hãy đánh dấu ghi nhầm lô đó sau khi lưu.",
  "site/src/new_load_screen.Say.title: Record a load": "Ghi mẻ nung",
  "site/src/new_load_screen.Say.about: Enter every bucket that its pots were dipped in. A load can't be changed once it's saved.": "Hãy nhập mọi xô men đã dùng để nhúng đồ trong mẻ này. Mẻ nung đã lưu thì không sửa được.",
  "site/src/new_load_screen.Say.numbers: Bucket numbers": "Số của các xô",
  "site/src/new_load_screen.Say.hint: Put a comma after each number. Empty buckets are allowed.": "Gõ dấu phẩy sau mỗi số. Có thể nhập cả xô đã hết.",
  "site/src/new_load_screen.Say.unknown: Unknown": "Không có trong sổ",
  "site/src/new_load_screen.Say.empty: Empty": "Đã hết",
  "site/src/new_load_screen.Say.not_a_number: “{text}” isn't a bucket's number.": "“{text}” không phải là số của một xô.",
  "site/src/new_load_screen.Say.save: Save the load": "Lưu mẻ nung",
  "site/src/new_material_screen.Say.title: Add a material": "Thêm nguyên liệu",
  "site/src/new_material_screen.Say.name: Name": "Tên",
  "site/src/new_material_screen.Say.about: Enter each component as a percentage of the dry weight.": "Nhập từng thành phần theo phần trăm khối lượng khô.",
  "site/src/new_material_screen.Say.save: Save the material": "Lưu nguyên liệu",
  "site/src/people_screen.Say.title: People": "Thành viên",
  "site/src/people_screen.Say.name: Their name": "Họ tên",
  "site/src/people_screen.Say.about: Everyone who shares the kiln. Only those you invite can sign in.": "Những người dùng chung lò. Chỉ ai được mời mới đăng nhập được.",
  "site/src/people_screen.Say.invite_title: Invite someone": "Mời thành viên",
  "site/src/people_screen.Say.email: Their email": "Email",
  "site/src/people_screen.Say.role: Their role": "Vai trò",
  "site/src/people_screen.Say.invite: Invite": "Mời",
  "site/src/people_screen.Say.sent: They'll get a link by email, to choose a password.": "Người được mời sẽ nhận email có liên kết để đặt mật khẩu.",
  "site/src/people_screen.Say.keeper: Keeper": "Trưởng lò",
  "site/src/people_screen.Say.invited: Invited": "Đã mời",
  "site/src/people_screen.Say.disabled: Disabled": "Đã khóa",
  "site/src/people_screen.Say.manage: Manage {email}": "Quản lý {email}",
  "site/src/people_screen.Say.promote: Make a keeper": "Cử làm trưởng lò",
  "site/src/people_screen.Say.ask_promote: Make {name} a keeper?": "Cử {name} làm trưởng lò?",
  "site/src/people_screen.Say.promote_detail: A keeper can read every recipe, and can demote or disable you.": "Trưởng lò xem được mọi bài men, và có thể hạ quyền hoặc khóa tài khoản của bạn.",
  "site/src/people_screen.Say.demote: Make a potter": "Chuyển thành thợ gốm",
  "site/src/people_screen.Say.disable: Disable": "Khóa",
  "site/src/people_screen.Say.enable: Enable": "Mở khóa",
  "site/src/people_screen.Say.withdraw: Cancel the invitation": "Hủy lời mời",
  "site/src/portions.Say.portion: {name}, batch {batch}: {weight}": "{name}, lô {batch}: {weight}",
  "site/src/portions.Say.marked: Batch {number} of {name} is marked as mistyped.": "Lô {number} của {name} đã bị đánh dấu ghi nhầm.",
  "site/src/recipe_fields.Say.name: Name": "Tên",
  "site/src/recipe_fields.Say.add: Add a material": "Thêm nguyên liệu",
  "site/src/recipe_fields.Say.notes: Notes on mixing and dipping": "Ghi chú cách pha và nhúng men",
  "site/src/recipe_fields.Say.ingredients: Ingredients": "Nguyên liệu",
  "site/src/recipe_fields.Say.grams_of: Grams of {name}": "Số gam {name}",
  "site/src/recipe_fields.Say.remove: Remove {name}": "Bỏ {name}",
  "site/src/recipe_fields.Say.no_stock: The keeper hasn't recorded any materials yet.": "Trưởng lò chưa ghi nguyên liệu nào.",
  "site/src/recipe_fields.Say.no_match: There's no such material to add. The keeper can record one.": "Không có nguyên liệu này để thêm. Bạn có thể nhờ trưởng lò ghi vào sổ.",
  "site/src/recipe_outlook.Say.total: {weight} in all": "Tổng cộng {weight}",
  "site/src/recipe_outlook.Say.lapses: With these weights, it needs a retest.": "Với khối lượng này, men cần thử lại.",
  "site/src/recipe_outlook.Say.other_materials: With these materials, it needs a retest.": "Với các nguyên liệu này, men cần thử lại.",
  "site/src/recipe_outlook.Say.incomplete: This is worked out once each ingredient has a weight.": "Thành phần sẽ hiện ra khi mọi nguyên liệu đều có khối lượng.",
  "site/src/recipe_outlook.Say.holds: With these weights, the approval holds.": "Với khối lượng này, men vẫn được duyệt.",
  "site/src/recipe_outlook.Say.suggest: Suggest weights": "Gợi ý khối lượng",
  "site/src/recipe_outlook.Say.none_found: The book found no weights that would do. Hand in a new tile.": "Sổ không tìm được khối lượng phù hợp. Hãy nộp mẫu mới.",
  "site/src/recipe_outlook.Say.marked_tile: Its tile had a mistyped batch, so it needs a retest whatever the weights.": "Mẫu của men có một lô bị ghi nhầm, nên với khối lượng nào men cũng cần thử lại.",
  "site/src/recipe_screens.Say.about: Neighbors see the name. The rest is only for you and the keeper.": "Hàng xóm thấy tên men. Phần còn lại chỉ bạn và trưởng lò xem được.",
  "site/src/recipe_screens.Say.save: Save the recipe": "Lưu bài men",
  "site/src/recipe_screens.Say.new_title: New glaze": "Men mới",
  "site/src/recipe_screens.Say.edit_title: Edit {name}": "Sửa {name}",
  "site/src/register_screen.Say.title: Glaze register": "Sổ men của làng",
  "site/src/register_screen.Say.empty: No glazes have been entered yet.": "Chưa có men nào trong sổ.",
  "site/src/register_screen.Say.yours: Yours": "Của bạn",
  "site/src/register_screen.Say.no_match: No glaze has that name.": "Không có men nào mang tên này.",
  "site/src/register_screen.Say.summary: {approved} of {total, plural, one {# glaze} other {# glazes}} would be approved if mixed today.": "Nếu pha hôm nay, {approved} trên {total} men sẽ được duyệt.",
  "site/src/register_screen.Say.search: Find a glaze": "Tìm men",
  "site/src/register_screen.Say.needs_retest: Their approval doesn't cover them as they'd be mixed today. Use only their approved buckets.": "Phê duyệt trước đây không áp dụng cho men nếu pha hôm nay. Chỉ dùng các xô đã duyệt.",
  "site/src/register_screen.Say.refused: They failed a test, or the keeper withdrew their approval.": "Nung thử không đạt, hoặc đã bị trưởng lò thu hồi phê duyệt.",
  "site/src/register_screen.Say.approved: They passed a test firing, and still match what was tested.": "Đã nung thử đạt và vẫn khớp với mẫu đã thử.",
  "site/src/register_screen.Say.untested: They stay out of the kiln until a test tile has passed.": "Chưa được vào lò cho đến khi có mẫu thử đạt.",
  "site/src/register_screen.Say.no_number: No glaze has that name, or a bucket in use with that number.": "Không có men nào mang tên này, hay có xô đang dùng mang số này.",
  "site/src/register_screen.Say.search_by: Name or bucket number": "Tên men hoặc số xô",
  "site/src/register_screen.Say.bucket: Bucket {number}": "Xô {number}",
  "site/src/reset_screens.Say.email: Email": "Email",
  "site/src/reset_screens.Say.sent: If that address has an account, a link is on its way. We send at most one every ten minutes. If your invitation has expired, ask to be invited again.": "Nếu địa chỉ này có tài khoản, liên kết đang được gửi đến. Mỗi mười phút chỉ gửi một lần. Nếu lời mời đã hết hạn, hãy nhờ mời lại.",
  "site/src/reset_screens.Say.forgot: Forgot your password?": "Quên mật khẩu?",
  "site/src/reset_screens.Say.send: Send a link": "Gửi liên kết",
  "site/src/reset_screens.Say.back: Back": "Quay lại",
  "site/src/reset_screens.Say.choose: Choose a password": "Chọn mật khẩu",
  "site/src/reset_screens.Say.is_set: Your password has been set.": "Đã đặt mật khẩu của bạn.",
  "site/src/reset_screens.Say.sign_in: Sign in with it": "Đăng nhập bằng mật khẩu này",
  "site/src/reset_screens.Say.password: Password": "Mật khẩu",
  "site/src/reset_screens.Say.set: Set password": "Đặt mật khẩu",
  "site/src/reset_screens.Say.new_link: Get a new link": "Lấy liên kết mới",
  "site/src/sign_in.Say.about: See which glazes are safe to fire beside your neighbors' pots. Your recipes stay between you and the keeper.": "Xem men nào nung được an toàn cạnh đồ của hàng xóm. Bài men của bạn chỉ bạn và trưởng lò biết.",
  "site/src/sign_in.Say.email: Email": "Email",
  "site/src/sign_in.Say.sign_in: Sign in": "Đăng nhập",
  "site/src/sign_in.Say.welcome: The shared kiln's glaze book": "Sổ men của lò chung",
  "site/src/sign_in.Say.ask_keeper: New here? Ask the kiln keeper for an invitation.": "Bạn chưa có tài khoản? Hãy nhờ trưởng lò gửi lời mời.",
  "site/src/sign_in.Say.ended: Your session has ended.": "Phiên đăng nhập đã kết thúc.",
  "site/src/sign_in.Say.leave: Continue as a visitor": "Tiếp tục mà không đăng nhập",
  "site/src/standing_card.Say.waiting: Tile {number} was handed in on {day}, and is waiting for the keeper.": "Mẫu {number} đã nộp ngày {day} và đang chờ trưởng lò.",
  "site/src/standing_card.Say.other_materials: Its materials aren't those of the tile that passed. Keep a mix made today out of the kiln until a new tile passes, or the recipe has just those materials again and is within the tolerance.": "Nguyên liệu không còn giống mẫu đã đạt. Đừng đưa men pha hôm nay vào lò cho đến khi có mẫu mới đạt, hoặc men trở lại đúng các nguyên liệu đó và nằm trong dung sai.",
  "site/src/standing_card.Say.has_run: Its makeup is exactly that of tile {number}, which failed or had its approval withdrawn. Keep a mix made today out of the kiln until a tile of this makeup passes, or the makeup changes.": "Thành phần giống hệt mẫu {number}, là mẫu không đạt hoặc đã bị thu hồi phê duyệt. Đừng đưa men pha hôm nay vào lò cho đến khi có mẫu cùng thành phần này đạt, hoặc thành phần thay đổi.",
  "site/src/standing_card.Say.refused: Keep a mix made today out of the kiln until a new tile passes.": "Đừng đưa men pha hôm nay vào lò cho đến khi có mẫu mới đạt.",
  "site/src/standing_card.Say.approved: A mix made today may go in the shared kiln.": "Men pha hôm nay được vào lò chung.",
  "site/src/standing_card.Say.untested: A mix made today stays out of the kiln until a test tile has passed.": "Men pha hôm nay chưa được vào lò cho đến khi có mẫu thử đạt.",
  "site/src/standing_card.Say.since: Since tile {number} was mixed:": "Từ khi pha mẫu {number}:",
  "site/src/standing_card.Say.hand_in: Hand in a test tile": "Nộp mẫu thử",
  "site/src/standing_card.Say.ask_hand_in: Is your tile mixed to this recipe?": "Mẫu của bạn có pha đúng bài men này không?",
  "site/src/standing_card.Say.hand_in_detail: It has to have these weights, from the batches that are in use now. The keeper's verdict will be for just that makeup.": "Mẫu phải đúng các khối lượng này và dùng các lô hiện tại. Trưởng lò sẽ chỉ đánh giá đúng thành phần đó.",
  "site/src/standing_card.Say.accept: Hand it in": "Nộp mẫu",
  "site/src/standing_card.Say.take_back: Take the tile back": "Rút lại mẫu",
  "site/src/standing_card.Say.ask_take_back: Take this tile back without a verdict?": "Rút lại mẫu này khi chưa có kết quả?",
  "site/src/standing_card.Say.accept_take_back: Take it back": "Rút lại",
  "site/src/standing_card.Say.suggest: Edit the recipe, and the book can suggest weights": "Sửa bài men, sổ có thể gợi ý khối lượng cho bạn",
  "site/src/standing_card.Say.marked_tile: The tile that passed had a batch whose figures were mistyped, so its real makeup isn't in the book. Keep a mix made today out of the kiln until a new tile passes.": "Mẫu đã đạt có một lô bị ghi nhầm số liệu, nên sổ không có thành phần thật của mẫu. Đừng đưa men pha hôm nay vào lò cho đến khi có mẫu mới đạt.",
  "site/src/standing_card.Say.strayed: Its makeup has moved past the tolerance. Keep a mix made today out of the kiln until a new tile passes, or the makeup is back within it.": "Thành phần đã lệch quá dung sai. Đừng đưa men pha hôm nay vào lò cho đến khi có mẫu mới đạt, hoặc thành phần trở lại trong dung sai.",
  "site/src/standings.Say.needs_retest: Needs retest": "Cần thử lại",
  "site/src/standings.Say.refused: Refused": "Không được duyệt",
  "site/src/standings.Say.approved: Approved": "Đã duyệt",
  "site/src/standings.Say.untested: Untested": "Chưa thử",
  "site/src/standings.Say.for_today: A glaze's standing is for today's recipe and batches. A bucket goes by its own.": "Tình trạng của men tính theo bài men và các lô hôm nay. Mỗi xô có tình trạng riêng.",
  "site/src/tolerance_screen.Say.title: Tolerance": "Dung sai",
  "site/src/tolerance_screen.Say.about: How far each component may move from the tested makeup, either way. With 1 point for lime, a glaze that was tested at 16% stays approved from 15% to 17%.": "Mức mỗi thành phần được phép tăng hoặc giảm so với mẫu đã nung thử. Nếu dung sai của vôi là 1 điểm, men đã thử ở 16% vẫn được duyệt từ 15% đến 17%.",
  "site/src/tolerance_screen.Say.save: Save the tolerance": "Lưu dung sai",
  "site/src/tolerance_screen.Say.points: points": "điểm",
  "site/src/verdict_forms.Say.result: How did it come out?": "Mẫu ra lò thế nào?",
  "site/src/verdict_forms.Say.save: Save the verdict": "Lưu kết quả",
  "site/src/verdict_forms.Say.withdraw: Withdraw the approval": "Thu hồi phê duyệt",
  "site/src/verdict_forms.Say.judge: Record the firing": "Ghi kết quả nung",
  "site/src/verdict_forms.Say.judge_glaze: Record the firing of {name}": "Ghi kết quả nung của {name}",
  "site/src/verdict_forms.Say.judge_title: {name}, tile {number}": "{name}, mẫu {number}",
  "site/src/verdict_forms.Say.outdated: This glaze no longer matches its tile. Even if the tile passes, it will need a retest.": "Men này không còn khớp với mẫu đã nộp. Dù mẫu có đạt, men vẫn cần thử lại.",
  "site/src/verdict_forms.Say.passed: It passed": "Đạt",
  "site/src/verdict_forms.Say.failed: It failed": "Không đạt",
  "site/src/verdict_forms.Say.fired_on: Fired on": "Ngày nung",
  "site/src/verdict_forms.Say.note: Note for the potter": "Lời nhắn cho thợ gốm",
  "site/src/verdict_forms.Say.saved: The verdict has been saved.": "Đã lưu kết quả.",
  "site/src/verdict_forms.Say.withdraw_detail: This withdraws the pass of tile {number}. Everyone will see this glaze and all its buckets as refused, until a new tile passes.": "Việc này thu hồi kết quả đạt của mẫu {number}. Mọi người sẽ thấy men này và mọi xô của nó không được duyệt, cho đến khi có mẫu mới đạt.",
  "site/src/verdict_forms.Say.ends_tile: This also ends tile {number}, which is waiting. It will get no verdict, so the potter has to hand in another.": "Việc này cũng hủy mẫu {number} đang chờ. Mẫu đó sẽ không được đánh giá, nên thợ gốm phải nộp mẫu khác.",
  "site/src/verdict_forms.Say.accept_withdraw: Withdraw it": "Thu hồi",
  "site/src/verdict_forms.Say.marked_tile: This tile has a batch that's marked as mistyped, so a pass won't approve the glaze.": "Mẫu này có một lô đã bị đánh dấu ghi nhầm, nên dù mẫu có đạt, men vẫn không được duyệt.",
  "site/src/verdict_list.Say.empty: No tile of this glaze has been fired yet.": "Men này chưa có mẫu nào được nung.",
  "site/src/verdict_list.Say.passed: Tile {number} passed": "Mẫu {number} đạt",
  "site/src/verdict_list.Say.failed: Tile {number} failed": "Mẫu {number} không đạt",
  "site/src/verdict_list.Say.withdrawn: Approval withdrawn": "Đã thu hồi phê duyệt",
  "site/src/verdict_list.Say.contents: What was in the tile": "Mẫu này gồm những gì",
  "site/src/verdict_list.Say.rested_on: It rested on tile {number}.": "Phê duyệt đó dựa trên mẫu {number}.",
  "site/src/weighing_table.Say.total: As written, it makes {weight}.": "Bài men này pha được {weight}.",
  "site/src/weighing_table.Say.label: Ingredients": "Nguyên liệu",
  "site/src/weighing_table.Say.grams: In the recipe": "Theo bài men",
  "site/src/weighing_table.Say.scaled: Weigh out": "Cần cân",
  "site/src/weighing_table.Say.wanted: Grams to mix": "Số gam muốn pha",
  "site/src/weighing_table.Say.batch: Batch": "Lô",
  "deps/extra/data_table/data_table.Say.table_search: Search": "Tìm kiếm",
  "deps/extra/data_table/data_table.Say.table_filter: Filter by {column}": "Lọc theo {column}",
  "deps/extra/data_table/data_table.Say.table_filter_in_use: Filter by {column} ({count, number})": "Lọc theo {column} ({count, number})",
  "deps/extra/data_table/data_table.Say.table_yes: Yes": "Có",
  "deps/extra/data_table/data_table.Say.table_no: No": "Không",
  "deps/extra/data_table/data_table.Say.table_number: {n, number}": "{n, number}",
  "deps/extra/data_table/data_table.Say.table_reset: Reset": "Đặt lại",
  "deps/extra/data_table/data_table.Say.table_columns: Columns": "Cột",
  "deps/extra/data_table/data_table.Say.table_resize: Resize {column}": "Đổi độ rộng cột {column}",
  "deps/extra/data_table/data_table.Say.table_sort: Sort by": "Xếp theo",
  "deps/extra/data_table/data_table.Say.table_unsorted: Default order": "Thứ tự mặc định",
  "deps/extra/data_table/data_table.Say.table_ascending: {column}, ascending": "{column}, tăng dần",
  "deps/extra/data_table/data_table.Say.table_descending: {column}, descending": "{column}, giảm dần",
  "deps/extra/data_table/data_table.Say.table_sort_rank: {column}, sort {rank, number}": "{column}, ưu tiên {rank, number}",
  "deps/extra/data_table/data_table.Say.table_blank: (blank)": "(trống)",
  "deps/extra/data_table/data_table.Say.table_loading: Loading…": "Đang tải…",
  "deps/extra/data_table/data_table.Say.table_no_rows: Nothing here yet": "Chưa có gì",
  "deps/extra/data_table/data_table.Say.table_no_matches: No results": "Không có kết quả",
  "deps/extra/data_table/data_table.Say.table_no_matches_hint: Try other words, or fewer filters.": "Hãy thử từ khác hoặc bớt bộ lọc.",
  "deps/extra/data_table/data_table.Say.table_clear_filters: Clear filters": "Xóa bộ lọc",
  "deps/extra/data_table/data_table.Say.table_select_row: Select {row}": "Chọn {row}",
  "deps/extra/data_table/data_table.Say.table_select_page: Select all rows shown": "Chọn mọi dòng đang hiện",
  "deps/extra/data_table/data_table.Say.table_select_all: Select all {total, number}": "Chọn cả {total, number} dòng",
  "deps/extra/data_table/data_table.Say.table_selected: {count, number} of {total, number} selected": "Đã chọn {count, number} trên {total, number}",
  "deps/extra/data_table/data_table.Say.table_clear_selection: Clear selection": "Bỏ chọn",
  "deps/extra/data_table/data_table.Say.table_showing: {first, number}–{last, number} of {total, number}": "{first, number}–{last, number} trên {total, number}",
  "deps/extra/data_table/data_table.Say.table_page_size: Rows per page": "Số dòng mỗi trang",
  "deps/extra/data_table/pagination.Say.pagination_pages: Pages": "Các trang",
  "deps/extra/data_table/pagination.Say.pagination_page: Page {page, number}": "Trang {page, number}",
  "deps/extra/data_table/pagination.Say.pagination_number: {page, number}": "{page, number}",
  "deps/extra/data_table/pagination.Say.pagination_previous: Previous page": "Trang trước",
  "deps/extra/data_table/pagination.Say.pagination_next: Next page": "Trang sau",
  "document: Glaze Book": "Sổ Men",
  "text: (what you haven't saved will be lost)": "(những gì chưa lưu sẽ mất)",
  "text: A change made by the previous account may or may not have been saved.": "Không rõ thay đổi của tài khoản trước đã được lưu hay chưa.",
  "text: A change wasn't kept, because its item has been closed, replaced or removed.": "Một thay đổi không được giữ lại vì mục đó đã bị đóng, thay thế hoặc xóa.",
  "text: A password has to be 1 to 4,096 bytes.": "Mật khẩu phải dài từ 1 đến 4.096 byte.",
  "text: A recipe needs from 1 to 20 materials.": "Một bài men cần từ 1 đến 20 nguyên liệu.",
  "text: A row": "Một dòng",
  "text: A service that this site needs isn't available. Please try again.": "Một dịch vụ mà trang cần hiện không dùng được. Xin thử lại.",
  "text: A tile of this glaze is already waiting.": "Men này đã có một mẫu đang chờ.",
  "text: Added": "Đã thêm",
  "text: Another batch has just been recorded. Check that this one is newer.": "Vừa có một lô khác được ghi. Xin kiểm tra xem lô này có mới hơn không.",
  "text: Another tile has been handed in instead of that one.": "Một mẫu khác đã được nộp thay cho mẫu đó.",
  "text: Cancel": "Hủy",
  "text: Choose one of the options.": "Hãy chọn một mục.",
  "text: Dismiss": "Đóng",
  "text: Done": "Xong",
  "text: Editing": "Đang sửa",
  "text: Enter a date.": "Hãy nhập ngày.",
  "text: Enter a name of up to 60 characters.": "Hãy nhập tên, tối đa 60 ký tự.",
  "text: Enter a number from 0 to 100.": "Hãy nhập một số từ 0 đến 100.",
  "text: Enter a plain number such as 1.5, with at most 1 decimal place.": "Hãy nhập một số như 1,5, với tối đa 1 chữ số thập phân.",
  "text: Enter a plain number such as {example}, with at most {count} decimal places.": "Hãy nhập một số như {example}, với tối đa {count} chữ số thập phân.",
  "text: Enter a weight from 0.1 to 100,000 grams.": "Hãy nhập khối lượng từ 0,1 đến 100.000 gam.",
  "text: Enter at least one bucket's number.": "Hãy nhập số của ít nhất một xô.",
  "text: Enter the year in full.": "Hãy nhập đủ bốn chữ số của năm.",
  "text: It will keep trying.": "Trang sẽ tiếp tục thử.",
  "text: Keep mine": "Giữ bản của tôi",
  "text: Keep this to 500 characters.": "Xin viết tối đa 500 ký tự.",
  "text: No matches": "Không tìm thấy",
  "text: Notifications": "Thông báo",
  "text: OK": "Đồng ý",
  "text: Only its potter and the keeper can open this glaze.": "Chỉ chủ bài men và trưởng lò mới mở được men này.",
  "text: Only its potter can do that.": "Chỉ chủ bài men mới làm được việc này.",
  "text: Part of it may have been done, so please check.": "Một phần có thể đã được thực hiện, xin kiểm tra lại.",
  "text: Part of this form may not have loaded. Continue anyway?": "Một phần biểu mẫu có thể chưa tải xong. Vẫn tiếp tục?",
  "text: Please sign in.": "Xin hãy đăng nhập.",
  "text: Reload": "Tải lại",
  "text: Remove": "Bỏ",
  "text: Removed": "Đã bỏ",
  "text: Sign in again first.": "Xin đăng nhập lại trước.",
  "text: Signing out. Please keep this page open while your changes are sent.": "Đang đăng xuất. Xin giữ trang này mở trong lúc gửi các thay đổi.",
  "text: Some changes haven't been saved. Sign out anyway?": "Một số thay đổi chưa được lưu. Vẫn đăng xuất?",
  "text: Some of what you typed was missed while the form was busy. Please check the form before you send it.": "Một phần bạn nhập đã bị bỏ sót lúc biểu mẫu đang bận. Xin kiểm tra trước khi gửi.",
  "text: Something wasn't saved, because you were being signed in or out. Please try again.": "Có thay đổi chưa được lưu vì bạn đang đăng nhập hoặc đăng xuất. Xin thử lại.",
  "text: Something went wrong.": "Đã có lỗi xảy ra.",
  "text: Suggestions": "Gợi ý",
  "text: Tell the potter why.": "Hãy cho thợ gốm biết lý do.",
  "text: That account has been disabled.": "Tài khoản này đã bị khóa.",
  "text: That account needs a code to sign in, and this page can't take one.": "Tài khoản này cần mã để đăng nhập, nhưng trang này không nhận mã.",
  "text: That bucket isn't in the book.": "Xô này không có trong sổ.",
  "text: That changed just as you pressed it, so nothing was done. Please check it and press again.": "Mục này thay đổi đúng lúc bạn bấm nên chưa thực hiện. Xin kiểm tra rồi bấm lại.",
  "text: That code is wrong or has expired.": "Mã không đúng hoặc đã hết hạn.",
  "text: That could be two numbers. Write {whole} or {decimal}.": "Số này có thể hiểu theo hai cách. Hãy viết {whole} hoặc {decimal}.",
  "text: That day hasn't come yet.": "Chưa đến ngày đó.",
  "text: That didn't get through, and wasn't saved. Please try again.": "Chưa gửi được nên chưa lưu. Xin thử lại.",
  "text: That didn't go through, because this has changed since you saw it. Please check it and try again.": "Chưa thực hiện được vì mục này đã thay đổi từ lúc bạn xem. Xin kiểm tra rồi thử lại.",
  "text: That email address already has an account. If it's yours, sign in.": "Email này đã có tài khoản. Nếu là của bạn, hãy đăng nhập.",
  "text: That glaze isn't in the book any more.": "Men này không còn trong sổ.",
  "text: That isn't a valid email address.": "Địa chỉ email không hợp lệ.",
  "text: That isn't a valid name or email address.": "Tên hoặc địa chỉ email không hợp lệ.",
  "text: That isn't your current password.": "Mật khẩu hiện tại không đúng.",
  "text: That isn't your password.": "Mật khẩu không đúng.",
  "text: That name has been used before. Choose another.": "Tên này đã từng được dùng. Hãy chọn tên khác.",
  "text: That name or email address already has an account.": "Tên hoặc email này đã có tài khoản.",
  "text: That name or email address already has an account. If it's yours, sign in.": "Tên hoặc email này đã có tài khoản. Nếu là của bạn, hãy đăng nhập.",
  "text: That password is too common.": "Mật khẩu này quá phổ biến.",
  "text: That tile has been judged or taken back, or a withdrawal has ended it.": "Mẫu này đã có kết quả, đã được rút lại, hoặc đã bị hủy khi thu hồi phê duyệt.",
  "text: That tile is from before the withdrawal. Ask its potter to replace it.": "Mẫu này được nộp trước khi thu hồi phê duyệt. Hãy nhờ thợ gốm rút lại và nộp mẫu mới.",
  "text: That was saved, but the server's reply was lost. Please reload the page.": "Đã lưu, nhưng không nhận được phản hồi của máy chủ. Xin tải lại trang.",
  "text: That was saved, but this page couldn't be brought up to date. {reason}": "Đã lưu, nhưng chưa cập nhật được trang này. {reason}",
  "text: That was saved, but this page is out of date. Please reload it.": "Đã lưu, nhưng trang này đã cũ. Xin tải lại.",
  "text: That was the same as your earlier try, so it's been saved only once.": "Lần gửi này giống lần trước nên chỉ được lưu một lần.",
  "text: That wasn't saved, because the server can't be reached. Please try again.": "Chưa lưu được vì không kết nối được máy chủ. Xin thử lại.",
  "text: That wasn't saved, because this has changed since you opened it. Please check it and try again.": "Chưa lưu được vì mục này đã thay đổi từ lúc bạn mở. Xin kiểm tra rồi thử lại.",
  "text: That's before the tile was handed in.": "Ngày đó sớm hơn ngày nộp mẫu.",
  "text: The change that this page was checking on was saved after all.": "Thay đổi mà trang đang kiểm tra đã được lưu.",
  "text: The components can't add up to more than 100%.": "Tổng các thành phần không được vượt quá 100%.",
  "text: The form was busy, so it didn't take what you typed: “{text}”": "Biểu mẫu đang bận nên chưa nhận nội dung bạn nhập: “{text}”",
  "text: The form was busy, so your last press didn't count.": "Biểu mẫu đang bận nên lần bấm vừa rồi không được tính.",
  "text: The load wasn't saved. These buckets are unknown or not approved: {numbers}.": "Chưa lưu mẻ nung. Các xô sau không có trong sổ hoặc chưa được duyệt: {numbers}.",
  "text: The password can't be the name that you sign in with.": "Mật khẩu không được trùng với tên đăng nhập.",
  "text: The password is too long. It can be at most {count} bytes.": "Mật khẩu quá dài. Tối đa {count} byte.",
  "text: The password is too long. It can have at most {count} characters.": "Mật khẩu quá dài. Tối đa {count} ký tự.",
  "text: The password is too short. It needs at least {count} characters.": "Mật khẩu quá ngắn. Cần ít nhất {count} ký tự.",
  "text: The recipe has changed since this form was opened. Cancel, and start again.": "Bài men đã thay đổi từ lúc mở biểu mẫu này. Hãy bấm Hủy rồi làm lại.",
  "text: The recipe or a batch has changed. Check that your tile matches.": "Bài men hoặc lô nguyên liệu đã thay đổi. Xin kiểm tra xem mẫu của bạn có còn khớp không.",
  "text: The register already has a glaze with that name.": "Trong sổ đã có men mang tên này.",
  "text: The server can't be reached. Please try again.": "Không kết nối được máy chủ. Xin thử lại.",
  "text: The server didn't answer. Please try again.": "Máy chủ không phản hồi. Xin thử lại.",
  "text: The server isn't answering, so your change may not have been saved. This page will keep checking.": "Máy chủ không phản hồi nên thay đổi có thể chưa được lưu. Trang sẽ tiếp tục kiểm tra.",
  "text: The server refused that.": "Máy chủ đã từ chối yêu cầu này.",
  "text: The server refused to sign you out, so you may still be signed in.": "Máy chủ từ chối đăng xuất nên có thể bạn vẫn đang đăng nhập.",
  "text: There have been too many attempts. Try again later.": "Đã thử quá nhiều lần. Xin thử lại sau.",
  "text: There have been too many tries. Please wait a while, and try again.": "Đã thử quá nhiều lần. Xin chờ một lát rồi thử lại.",
  "text: There's already a material with that name.": "Đã có nguyên liệu mang tên này.",
  "text: There's no such batch.": "Không có lô này.",
  "text: There's no such material.": "Không có nguyên liệu này.",
  "text: There's nothing at this address.": "Không có gì ở địa chỉ này.",
  "text: These were put in another order while you were editing.": "Các mục này đã đổi thứ tự trong lúc bạn sửa.",
  "text: This batch is in use. Record the right figures as a new batch first.": "Lô này đang dùng. Hãy ghi số liệu đúng thành một lô mới trước.",
  "text: This browser is too old for this page, so parts of it may not work.": "Trình duyệt này quá cũ nên một số phần của trang có thể không chạy.",
  "text: This changed to “{text}” while you were editing.": "Mục này đã đổi thành “{text}” trong lúc bạn sửa.",
  "text: This changed while you were editing.": "Mục này đã thay đổi trong lúc bạn sửa.",
  "text: This form hasn't finished loading. Please try again.": "Biểu mẫu chưa tải xong. Xin thử lại.",
  "text: This glaze has no approval to withdraw.": "Men này không có phê duyệt nào để thu hồi.",
  "text: This is required.": "Mục này là bắt buộc.",
  "text: This isn't valid.": "Giá trị này không hợp lệ.",
  "text: This link has been used or has expired.": "Liên kết này đã được dùng hoặc đã hết hạn.",
  "text: This may or may not have been saved. Please check.": "Không rõ đã lưu được hay chưa. Xin kiểm tra lại.",
  "text: This page changed as it loaded, so nothing was done. Please try again.": "Trang đã thay đổi trong lúc tải nên chưa thực hiện được. Xin thử lại.",
  "text: This page changed before you could answer “{text}”": "Trang đã thay đổi trước khi bạn kịp trả lời “{text}”",
  "text: This page couldn't be brought up to date. It will keep trying.": "Chưa cập nhật được trang này. Trang sẽ tiếp tục thử.",
  "text: This page did not load fully.": "Trang này chưa tải đầy đủ.",
  "text: This page has changed, and your text may not have been saved. You had typed: “{text}”": "Trang đã thay đổi và nội dung có thể chưa được lưu. Bạn đã nhập: “{text}”",
  "text: This page is out of date. Please reload it.": "Trang này đã cũ. Xin tải lại.",
  "text: This site can't send email yet.": "Trang này chưa gửi được email.",
  "text: This site has no room to save that. Please try again later.": "Trang này đã hết chỗ lưu. Xin thử lại sau.",
  "text: Those details don't match an account.": "Thông tin này không khớp với tài khoản nào.",
  "text: Use theirs": "Dùng bản của họ",
  "text: Waiting for the server. Please keep this page open.": "Đang chờ máy chủ. Xin giữ trang này mở.",
  "text: What you had typed here has been put back.": "Nội dung bạn đã nhập ở đây đã được khôi phục.",
  "text: You don't have enough storage left for that.": "Bạn không còn đủ dung lượng lưu trữ.",
  "text: You don't have permission to do that.": "Bạn không có quyền làm việc này.",
  "text: You need an invitation to join.": "Bạn cần có lời mời để tham gia.",
  "text: You sign in with your organization's account, so you can't add another way to sign in.": "Bạn đăng nhập bằng tài khoản của tổ chức nên không thể thêm cách đăng nhập khác.",
  "text: You're signed in now. Please try again.": "Bạn đã đăng nhập. Xin thử lại.",
  "text: You're signed out on this device. Waiting for the server.": "Bạn đã đăng xuất trên thiết bị này. Đang chờ máy chủ.",
  "text: You've already been invited. To choose a password, open the link in your invitation. If that's lost or has expired, ask to be invited again.": "Bạn đã được mời. Để đặt mật khẩu, hãy mở liên kết trong thư mời. Nếu thư bị mất hoặc hết hạn, hãy nhờ mời lại.",
  "text: Your account has been created. Please sign in.": "Đã tạo tài khoản của bạn. Xin hãy đăng nhập.",
  "text: Your earlier try may have been saved, so this one wasn't sent. Please check, and try again if you still need to.": "Lần gửi trước có thể đã được lưu nên lần này không gửi nữa. Xin kiểm tra, và thử lại nếu vẫn cần.",
  "text: Your earlier try was saved, so this one wasn't sent. Please check.": "Lần gửi trước đã được lưu nên lần này không gửi nữa. Xin kiểm tra lại.",
  "text: Your last change may not have been saved before you left. Please check.": "Thay đổi cuối cùng có thể chưa được lưu trước khi bạn rời đi. Xin kiểm tra lại.",
  "text: Your last change wasn't saved before you left.": "Thay đổi cuối cùng chưa được lưu trước khi bạn rời đi.",
  "text: {name} has been retired.": "{name} đã ngừng dùng.",
  "text: {name} is in the recipe twice.": "{name} xuất hiện hai lần trong bài men.",
  "text: {reason} An earlier try may have been saved, so please check.": "{reason} Lần gửi trước có thể đã được lưu, xin kiểm tra lại.",
  "text: {row} changed while you were editing, and you've removed it.": "{row} đã thay đổi trong lúc bạn sửa, và bạn đã xóa dòng đó.",
  "text: {row} was removed while you were editing, and you've changed it.": "{row} đã bị xóa trong lúc bạn sửa dòng đó."
}
