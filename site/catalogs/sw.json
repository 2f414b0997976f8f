{
  "deps/extra/data_table/data_table.Say.table_search: Search": "Tafuta",
  "deps/extra/data_table/data_table.Say.table_filter: Filter by {column}": "Chuja kwa {column}",
  "deps/extra/data_table/data_table.Say.table_filter_in_use: Filter by {column} ({count, number})": "Chuja kwa {column} ({count, number})",
  "deps/extra/data_table/data_table.Say.table_yes: Yes": "Ndiyo",
  "deps/extra/data_table/data_table.Say.table_no: No": "Hapana",
  "deps/extra/data_table/data_table.Say.table_number: {n, number}": "{n, number}",
  "deps/extra/data_table/data_table.Say.table_reset: Reset": "Anza upya",
  "deps/extra/data_table/data_table.Say.table_columns: Columns": "Safuwima",
  "deps/extra/data_table/data_table.Say.table_resize: Resize {column}": "Badilisha upana wa {column}",
  "deps/extra/data_table/data_table.Say.table_sort: Sort by": "Panga kwa",
  "deps/extra/data_table/data_table.Say.table_unsorted: Default order": "Mpangilio wa kawaida",
  "deps/extra/data_table/data_table.Say.table_ascending: {column}, ascending": "{column}, kupanda",
  "deps/extra/data_table/data_table.Say.table_descending: {column}, descending": "{column}, kushuka",
  "deps/extra/data_table/data_table.Say.table_sort_rank: {column}, sort {rank, number}": "{column}, mpangilio wa {rank, number}",
  "deps/extra/data_table/data_table.Say.table_blank: (blank)": "(tupu)",
  "deps/extra/data_table/data_table.Say.table_loading: Loading…": "Inapakia…",
  "deps/extra/data_table/data_table.Say.table_no_rows: Nothing here yet": "Bado hakuna kitu",
  "deps/extra/data_table/data_table.Say.table_no_matches: No results": "Hakuna matokeo",
  "deps/extra/data_table/data_table.Say.table_no_matches_hint: Try other words, or fewer filters.": "Jaribu maneno mengine, au punguza vichujio.",
  "deps/extra/data_table/data_table.Say.table_clear_filters: Clear filters": "Ondoa vichujio",
  "deps/extra/data_table/data_table.Say.table_select_row: Select {row}": "Chagua {row}",
  "deps/extra/data_table/data_table.Say.table_select_page: Select all rows shown": "Chagua mistari yote inayoonekana",
  "deps/extra/data_table/data_table.Say.table_select_all: Select all {total, number}": "Chagua yote {total, number}",
  "deps/extra/data_table/data_table.Say.table_selected: {count, number} of {total, number} selected": "{count, number} kati ya {total, number} imechaguliwa",
  "deps/extra/data_table/data_table.Say.table_clear_selection: Clear selection": "Ondoa uchaguzi",
  "deps/extra/data_table/data_table.Say.table_showing: {first, number}–{last, number} of {total, number}": "{first, number}–{last, number} kati ya {total, number}",
  "deps/extra/data_table/data_table.Say.table_page_size: Rows per page": "Mistari kwa ukurasa",
  "deps/extra/data_table/pagination.Say.pagination_pages: Pages": "Kurasa",
  "deps/extra/data_table/pagination.Say.pagination_page: Page {page, number}": "Ukurasa wa {page, number}",
  "deps/extra/data_table/pagination.Say.pagination_number: {page, number}": "{page, number}",
  "deps/extra/data_table/pagination.Say.pagination_previous: Previous page": "Ukurasa uliopita",
  "deps/extra/data_table/pagination.Say.pagination_next: Next page": "Ukurasa unaofuata",
  "site/src/reweighing_decision.Say.did_you_see: Did you see the pile weigh {found}?": "Uliona rundo likipimwa {found}?",
  "site/src/desk_forms.Say.delivered: {name} delivered {weight}.": "{name} ameleta {weight}.",
  "site/src/book_screen.Say.forgotten: That includes {count, plural, one {# forgotten sale, which has} other {# forgotten sales, which have}} no line.": "Jumla hiyo ina {count, plural, one {uuzaji # uliosahaulika, ambao hauna} other {mauzo # yaliyosahaulika, ambayo hayana}} mstari.",
  "site/src/book_screen.Say.hidden: The proceeds leave out {count, plural, one {# sale that isn't} other {# sales that aren't}} yours, since prices are private.": "Mapato hayajumuishi {count, plural, one {uuzaji # usio wako} other {mauzo # yasiyo yako}}, kwa sababu bei ni siri.",
  "site/src/desk_forms.Say.sold: {name} sold {weight}.": "{name} ameuza {weight}.",
  "site/src/desk_forms.Say.has: Has {weight} in the store.": "Ana {weight} ghalani.",
  "site/src/desk_forms.Say.sell_all: Sell all {weight}": "Uza zote {weight}",
  "site/src/desk_forms.Say.comes_to: That comes to {proceeds}.": "Jumla ni {proceeds}.",
  "site/src/entry_views.Say.line: line {number}": "mstari {number}",
  "site/src/entry_views.Say.strikes_out: Strikes out line {number}: {reason}": "Unabatilisha mstari {number}: {reason}",
  "site/src/entry_views.Say.strike_out: Strike out line {number}": "Batilisha mstari {number}",
  "site/src/entry_views.Say.at_price: {price} a kg, {proceeds} in all": "{price} kwa kilo, jumla {proceeds}",
  "site/src/people_screen.Say.change: Change {name}": "Badilisha {name}",
  "site/src/person_dialogs.Say.code_for: Give this to {name}": "Mpe {name} msimbo huu",
  "site/src/report_screen.Say.weighed: Weighed by {name}, {when}": "Mpimaji ni {name}, {when}",
  "site/src/outcome_views.Say.witnessed: Witnessed by {name}, {when}": "Shahidi ni {name}, {when}",
  "site/src/outcome_views.Say.withdrawn: Withdrawn by {name}, {when}: {reason}": "Umeondolewa na {name}, {when}: {reason}",
  "site/src/report_screen.Say.loads: {count, plural, =0 {No loads} one {# load} other {# loads}} on the scale": "{count, plural, =0 {Hakuna mzigo} one {Mzigo #} other {Mizigo #}} kwenye mizani",
  "site/src/outcome_views.Say.objects: {name} objected: {reason}": "{name} amepinga: {reason}",
  "site/src/report_screen.Say.all_shares: The shares add up to {loss}.": "Jumla ya mafungu yote ni {loss}.",
  "site/src/reweighing_views.Say.reweighing: Reweighing {number}": "Upimaji wa {number}",
  "site/src/reweighing_views.Say.about: about {percent}": "takriban {percent}",
  "site/src/reweighing_views.Say.part_of_pile: {had} of {pile} is {part} of the pile, so it bears {part} of the loss.": "{had} kati ya {pile} ni {part} ya rundo, kwa hiyo zinabeba {part} ya upungufu.",
  "site/src/reweighing_views.Say.entered: {count, plural, one {# entry was} other {# entries were}} recorded during the weighing, with a net change of {change}.": "{count, plural, one {Tukio # liliandikwa} other {Matukio # yaliandikwa}} wakati wa upimaji, na jumla ya badiliko ni {change}.",
  "site/src/scale_screen.Say.began: Began {when}": "Ulianza {when}",
  "site/src/scale_screen.Say.load: Load {number}": "Mzigo wa {number}",
  "site/src/scale_screen.Say.remove_load: Remove load {number}": "Ondoa mzigo wa {number}",
  "site/src/scale_screen.Say.finish_at: Does the whole pile weigh {found}?": "Rundo lote lina {found}?",
  "site/src/statement_view.Say.held_back: {share} is held back until a reweighing is witnessed. {free} can be sold.": "{share} zimezuiliwa hadi upimaji ushuhudiwe. {free} zinaweza kuuzwa.",
  "site/src/statement_view.Say.pile_lost: {day}. The whole pile lost {loss}.": "{day}. Rundo lote lilipungua {loss}.",
  "site/src/statement_view.Say.proceeds: The sales that have a price come to {amount}.": "Jumla ya mauzo yenye bei ni {amount}.",
  "site/src/statement_view.Say.show_all: Show all {count}": "Onyesha zote {count}",
  "site/src/store_screen.Say.adds_up: {count, plural, one {# grower has} other {# growers have}} {weight} in all.": "{count, plural, one {Mkulima # ana} other {Wakulima # wana}} jumla ya {weight}.",
  "site/src/amendment_screens.Say.proposed: Proposed by {name}, {when}": "Umependekezwa na {name}, {when}",
  "site/src/amendment_screens.Say.reason: Reason: {reason}": "Sababu: {reason}",
  "site/src/amendment_views.Say.replaced: This was amended again by amendment {number}.": "Hili lilirekebishwa tena kwa urekebishaji wa {number}.",
  "site/src/amendment_views.Say.amendment: Amendment {number}": "Urekebishaji wa {number}",
  "site/src/amendment_views.Say.on_line: {kind} on line {number}": "{kind} kwenye mstari {number}",
  "site/src/amendment_views.Say.forgotten: {kind}, forgotten just before reweighing {number}": "{kind}, tukio lililosahaulika kabla tu ya upimaji wa {number}",
  "site/src/amendment_views.Say.figure: The scale at reweighing {number}": "Mizani kwenye upimaji wa {number}",
  "site/src/amendment_views.Say.oversold: {name} oversold {weight}.": "{name} aliuza {weight} zaidi ya alizokuwa nazo.",
  "site/src/amendment_views.Say.oversold_in_all: {name} oversold {weight} in all. Before this amendment, that was {before}.": "{name} aliuza jumla ya {weight} zaidi ya alizokuwa nazo. Kabla ya urekebishaji huu, zilikuwa {before}.",
  "site/src/mend_button.Say.amend: Amend line {number}": "Rekebisha mstari {number}",
  "site/src/entry_views.Say.amended: Amended by amendment {number}: {right}": "Umerekebishwa kwa urekebishaji wa {number}: {right}",
  "site/src/report_screen.Say.amended_by: The scale's figure was amended by amendment {number}": "Namba ya mizani ilirekebishwa kwa urekebishaji wa {number}",
  "site/src/report_screen.Say.all_borne: That includes {weight} that had been oversold.": "Jumla hiyo ina {weight} zilizouzwa zaidi ya zilizokuwepo.",
  "site/src/reweighing_views.Say.reworked_by: Reworked by amendment {number}": "Umehesabiwa upya kwa urekebishaji wa {number}",
  "site/src/reweighing_views.Say.oversold_here: {weight} had been oversold, so this weight was put at zero.": "{weight} ziliuzwa zaidi ya zilizokuwepo, kwa hiyo uzito huu uliwekwa sifuri.",
  "site/src/reweighing_views.Say.borne_here: {weight} of this share is borne for others who had oversold.": "{weight} za fungu hili zinabebwa kwa ajili ya wengine waliouza zaidi ya walichokuwa nacho.",
  "site/src/statement_view.Say.held_for_amendment: {share} is held back until an amendment is witnessed. {free} can be sold.": "{share} zimezuiliwa hadi urekebishaji ushuhudiwe. {free} zinaweza kuuzwa.",
  "site/src/statement_view.Say.from_to: Weight before: {before}. After: {after}.": "Uzito kabla: {before}. Baada: {after}.",
  "document: The Seaweed Store": "Ghala la Mwani",
  "text: This isn't valid.": "Hii si sahihi.",
  "text: Enter a whole number.": "Andika namba kamili.",
  "text: Enter a plain number such as 1.5, with at most 1 decimal place.": "Andika namba kama 1.5, yenye tarakimu moja tu baada ya nukta.",
  "text: Enter a plain number such as {example}, with at most {count} decimal places.": "Andika namba kama {example}, yenye tarakimu zisizozidi {count} baada ya nukta.",
  "text: Choose one of the options.": "Chagua kutoka kwenye orodha.",
  "text: Part of this form may not have loaded. Continue anyway?": "Huenda sehemu ya fomu hii haijapakia. Uendelee hivyo hivyo?",
  "text: This form hasn't finished loading. Please try again.": "Fomu hii haijamaliza kupakia. Tafadhali jaribu tena.",
  "text: Keep mine": "Baki na yangu",
  "text: Use theirs": "Tumia yao",
  "text: This changed while you were editing.": "Hii imebadilika ulipokuwa ukihariri.",
  "text: This page changed before you could answer “{text}”": "Ukurasa umebadilika kabla hujajibu “{text}”",
  "text: Signing out. Please keep this page open while your changes are sent.": "Unatoka. Tafadhali usifunge ukurasa huu hadi mabadiliko yako yatumwe.",
  "text: You're signed out on this device. Waiting for the server.": "Umetoka kwenye kifaa hiki. Tunasubiri seva.",
  "text: There's nothing at this address.": "Hakuna kitu kwenye anwani hii.",
  "text: That wasn't saved, because the server can't be reached. Please try again.": "Haikuhifadhiwa, kwa sababu seva haipatikani. Tafadhali jaribu tena.",
  "text: Something wasn't saved, because you were being signed in or out. Please try again.": "Kuna kitu hakikuhifadhiwa, kwa sababu ulikuwa ukiingia au kutoka. Tafadhali jaribu tena.",
  "text: {reason} An earlier try may have been saved, so please check.": "{reason} Huenda jaribio la awali lilihifadhiwa, kwa hiyo tafadhali hakikisha.",
  "text: Part of it may have been done, so please check.": "Huenda sehemu imefanyika, kwa hiyo tafadhali hakikisha.",
  "text: That wasn't saved, because this has changed since you opened it. Please check it and try again.": "Haikuhifadhiwa, kwa sababu imebadilika tangu uifungue. Tafadhali iangalie kisha ujaribu tena.",
  "text: A change wasn't kept, because its item has been closed, replaced or removed.": "Badiliko halikuhifadhiwa, kwa sababu kitu chake kimefungwa, kimebadilishwa au kimeondolewa.",
  "text: Waiting for the server. Please keep this page open.": "Tunasubiri seva. Tafadhali usifunge ukurasa huu.",
  "text: This page couldn't be brought up to date. It will keep trying.": "Ukurasa huu haukuweza kupata taarifa mpya. Utaendelea kujaribu.",
  "text: It will keep trying.": "Utaendelea kujaribu.",
  "text: That was saved, but this page couldn't be brought up to date. {reason}": "Imehifadhiwa, lakini ukurasa huu haukuweza kupata taarifa mpya. {reason}",
  "text: A change made by the previous account may or may not have been saved.": "Haijulikani kama badiliko la akaunti iliyotangulia lilihifadhiwa.",
  "text: Your last change may not have been saved before you left. Please check.": "Huenda badiliko lako la mwisho halikuhifadhiwa kabla hujaondoka. Tafadhali hakikisha.",
  "text: Your last change wasn't saved before you left.": "Badiliko lako la mwisho halikuhifadhiwa kabla hujaondoka.",
  "text: There have been too many tries. Please wait a while, and try again.": "Majaribio yamekuwa mengi mno. Tafadhali subiri kidogo, kisha ujaribu tena.",
  "text: Your earlier try was saved, so this one wasn't sent. Please check.": "Jaribio lako la awali lilihifadhiwa, kwa hiyo hili halikutumwa. Tafadhali hakikisha.",
  "text: Your earlier try may have been saved, so this one wasn't sent. Please check, and try again if you still need to.": "Huenda jaribio lako la awali lilihifadhiwa, kwa hiyo hili halikutumwa. Tafadhali hakikisha, kisha ujaribu tena ikibidi.",
  "text: That didn't get through, and wasn't saved. Please try again.": "Haikufika, wala haikuhifadhiwa. Tafadhali jaribu tena.",
  "text: This page is out of date. Please reload it.": "Ukurasa huu umepitwa na wakati. Tafadhali upakie upya.",
  "text: That was saved, but this page is out of date. Please reload it.": "Imehifadhiwa, lakini ukurasa huu umepitwa na wakati. Tafadhali upakie upya.",
  "text: That was saved, but the server's reply was lost. Please reload the page.": "Imehifadhiwa, lakini jibu la seva limepotea. Tafadhali pakia ukurasa upya.",
  "text: The server isn't answering, so your change may not have been saved. This page will keep checking.": "Seva haijibu, kwa hiyo huenda badiliko lako halijahifadhiwa. Ukurasa huu utaendelea kufuatilia.",
  "text: The change that this page was checking on was saved after all.": "Badiliko lililokuwa likifuatiliwa limehifadhiwa.",
  "text: That was the same as your earlier try, so it's been saved only once.": "Hilo ni sawa na jaribio lako la awali, kwa hiyo limehifadhiwa mara moja tu.",
  "text: The server refused to sign you out, so you may still be signed in.": "Seva imekataa kukutoa, kwa hiyo huenda bado hujatoka.",
  "text: The server didn't answer. Please try again.": "Seva haikujibu. Tafadhali jaribu tena.",
  "text: You're signed in now. Please try again.": "Sasa umeingia. Tafadhali jaribu tena.",
  "text: Done": "Tayari",
  "text: Dismiss": "Funga",
  "text: Some changes haven't been saved. Sign out anyway?": "Baadhi ya mabadiliko hayajahifadhiwa. Utoke hivyo hivyo?",
  "text: This page has changed, and your text may not have been saved. You had typed: “{text}”": "Ukurasa umebadilika, na huenda maandishi yako hayakuhifadhiwa. Ulikuwa umeandika: “{text}”",
  "text: This page changed as it loaded, so nothing was done. Please try again.": "Ukurasa ulibadilika ulipokuwa ukipakia, kwa hiyo hakuna kilichofanyika. Tafadhali jaribu tena.",
  "text: Some of what you typed was missed while the form was busy. Please check the form before you send it.": "Baadhi ya ulichoandika hakikupokelewa fomu ilipokuwa ikitumwa. Tafadhali iangalie kabla ya kuituma.",
  "text: The form was busy, so it didn't take what you typed: “{text}”": "Fomu ilikuwa ikitumwa, kwa hiyo haikupokea ulichoandika: “{text}”",
  "text: The form was busy, so your last press didn't count.": "Fomu ilikuwa ikitumwa, kwa hiyo ulichobonyeza mwisho hakikupokelewa.",
  "text: That could be two numbers. Write {whole} or {decimal}.": "Namba hiyo inasomeka kwa njia mbili. Andika {whole} au {decimal}.",
  "text: This is required.": "Lazima ujaze hapa.",
  "text: This changed to “{text}” while you were editing.": "Hii imebadilika kuwa “{text}” ulipokuwa ukihariri.",
  "text: That changed just as you pressed it, so nothing was done. Please check it and press again.": "Imebadilika ulipokuwa ukibonyeza, kwa hiyo hakuna kilichofanyika. Tafadhali iangalie kisha ubonyeze tena.",
  "text: Please sign in.": "Tafadhali ingia.",
  "text: The server refused that.": "Seva imekataa.",
  "text: Something went wrong.": "Hitilafu imetokea.",
  "text: The server can't be reached. Please try again.": "Seva haipatikani. Tafadhali jaribu tena.",
  "text: This may or may not have been saved. Please check.": "Haijulikani kama imehifadhiwa. Tafadhali hakikisha.",
  "text: This page did not load fully.": "Ukurasa huu haukupakia wote.",
  "text: Reload": "Pakia upya",
  "text: (what you haven't saved will be lost)": "(ambacho hujahifadhi kitapotea)",
  "text: What you had typed here has been put back.": "Ulichokuwa umeandika hapa kimerudishwa.",
  "text: Give a reason, in up to 200 characters.": "Toa sababu, kwa herufi zisizozidi 200.",
  "text: Enter a name of up to 60 characters.": "Andika jina lenye herufi zisizozidi 60.",
  "text: Enter a price in whole shillings, such as 800.": "Andika bei kwa shilingi kamili, kama 800.",
  "text: Keep the buyer's name to 60 characters.": "Jina la mnunuzi lisizidi herufi 60.",
  "text: Enter a weight in kilograms, such as 42.5.": "Andika uzito kwa kilo, kama 42.5.",
  "text: Your account": "Akaunti yako",
  "text: Sign out": "Toka",
  "text: Current password": "Nenosiri la sasa",
  "text: New password": "Nenosiri jipya",
  "text: Change password": "Badilisha nenosiri",
  "text: Your password has been changed.": "Nenosiri lako limebadilishwa.",
  "text: Go to the first page": "Nenda ukurasa wa kwanza",
  "text: Entry": "Tukio",
  "text: Grower": "Mkulima",
  "text: Change": "Badiliko",
  "text: Book": "Daftari",
  "text: The book": "Daftari",
  "text: Download": "Pakua",
  "text: The book is still blank.": "Daftari bado ni tupu.",
  "text: Each day in figures": "Kila siku kwa tarakimu",
  "text: Day by day": "Siku kwa siku",
  "text: The weight at the end of each day": "Uzito mwishoni mwa kila siku",
  "text: Kilograms at the end of each day. Yellow is a loss that was witnessed that day.": "Kilo mwishoni mwa kila siku. Njano ni upungufu ulioshuhudiwa siku hiyo.",
  "text: Withdraw it": "Uondoe",
  "text: Withdraw this reweighing?": "Uondoe upimaji huu?",
  "text: Withdraw": "Ondoa",
  "text: The shares that are held back can then be sold, and deliveries made since will share the next loss.": "Mafungu yaliyozuiliwa yataweza kuuzwa, na mwani ulioletwa baada ya upimaji huu utabeba sehemu ya upungufu ujao.",
  "text: It will never count, and the pile can be weighed again.": "Hautahesabiwa kamwe, na rundo linaweza kupimwa tena.",
  "text: The loss will be shared out, with your name as its witness. This can't be undone.": "Upungufu utagawanywa, na jina lako litaandikwa kama shahidi. Hili haliwezi kurudishwa nyuma.",
  "text: Yes, I saw it": "Ndiyo, niliona",
  "text: I witnessed this": "Nimeshuhudia",
  "text: Something is wrong": "Kuna kosa",
  "text: Object to this reweighing": "Pinga upimaji huu",
  "text: Object": "Pinga",
  "text: The storekeeper can then withdraw it, but another grower can still witness it.": "Mtunza ghala anaweza kuuondoa, lakini mkulima mwingine bado anaweza kuushuhudia.",
  "text: This doesn't count yet": "Bado hauhesabiwi",
  "text: That's a large loss. Check that no load was missed.": "Upungufu huu ni mkubwa. Hakikisha hakuna mzigo uliosahaulika.",
  "text: If you watched the weighing and these figures are right, you can be its witness.": "Kama uliuona upimaji na namba hizi ni sahihi, unaweza kuwa shahidi.",
  "text: A grower other than the storekeeper has to witness it. Until then, each share is held back from sale.": "Lazima ushuhudiwe na mkulima asiye mtunza ghala. Hadi hapo, kila fungu la upungufu limezuiliwa lisiuzwe.",
  "text: Record delivery": "Andika mwani ulioletwa",
  "text: Nobody has that name. The chair adds new growers.": "Hakuna mwenye jina hilo. Mwenyekiti ndiye huongeza wakulima.",
  "text: Type or pick a name": "Andika au chagua jina",
  "text: Choose a grower.": "Chagua mkulima.",
  "text: This happened before the weighing began": "Hili lilitokea kabla upimaji haujaanza",
  "text: Buyer (optional)": "Mnunuzi (si lazima)",
  "text: TSh per kg (optional)": "TSh kwa kilo (si lazima)",
  "text: Record sale": "Andika mauzo",
  "text: Weight in kg": "Uzito kwa kilo",
  "text: Record": "Andika",
  "text: In the store": "Uliopo ghalani",
  "text: Just written": "Yaliyoandikwa karibuni",
  "text: Strike it out": "Batilisha",
  "text: The line stays in the book, and a new one undoes it.": "Mstari unabaki daftarini, na mstari mpya unaubatilisha.",
  "text: Print": "Chapisha",
  "text: My seaweed": "Mwani wangu",
  "text: As the chair, you add the storekeeper and the growers.": "Ukiwa mwenyekiti, wewe ndiye unayeongeza mtunza ghala na wakulima.",
  "text: Your seaweed in the store": "Mwani wako ghalani",
  "text: Delivered": "Ulioletwa",
  "text: Sold": "Uliouzwa",
  "text: Dried away": "Uliopungua kwa kukauka",
  "text: The Seaweed Store": "Ghala la Mwani",
  "text: Mine": "Wangu",
  "text: Store": "Ghala",
  "text: Reweighings": "Upimaji",
  "text: People": "Watu",
  "text: Sign in again": "Ingia tena",
  "text: The pile gets lighter as it dries. This book shares each loss fairly among the growers whose seaweed was in it.": "Rundo hupungua uzito linapokauka. Daftari hili hugawa kila upungufu kwa haki kati ya wakulima ambao mwani wao ulikuwemo.",
  "text: The pile is being weighed now.": "Rundo linapimwa sasa.",
  "text: The pile was reweighed. Did you see it? It needs a witness.": "Rundo limepimwa upya. Uliona? Shahidi anahitajika.",
  "text: A reweighing is waiting for a witness.": "Upimaji unasubiri shahidi.",
  "text: Add someone": "Ongeza mtu",
  "text: Add a storekeeper. Nobody else can write in the book.": "Ongeza mtunza ghala. Hakuna mwingine anayeweza kuandika daftarini.",
  "text: Blocked": "Amezuiwa",
  "text: No password yet": "Bado hana nenosiri",
  "text: Code": "Msimbo",
  "text: Phone number or username": "Namba ya simu au jina la kuingilia",
  "text: The code lets them choose a password. It works once, within a week, and isn't shown again. Give it to nobody else.": "Msimbo unamwezesha kuchagua nenosiri. Unatumika mara moja, ndani ya wiki, na hautaonyeshwa tena. Usimpe mtu mwingine.",
  "text: Name": "Jina",
  "text: They sign in with this. A grower is in the book even if she never signs in.": "Ataingia kwa kutumia hii. Mkulima yumo daftarini hata asipoingia kamwe.",
  "text: Cancel": "Ghairi",
  "text: Add": "Ongeza",
  "text: Role": "Wadhifa",
  "text: New code": "Msimbo mpya",
  "text: Allow signing in": "Mruhusu kuingia",
  "text: Block signing in": "Mzuie kuingia",
  "text: The new name isn't saved yet.": "Jina jipya bado halijahifadhiwa.",
  "text: The new role isn't saved yet.": "Wadhifa mpya bado haujahifadhiwa.",
  "text: Save": "Hifadhi",
  "text: Close": "Funga",
  "text: Make a new code?": "Utengeneze msimbo mpya?",
  "text: Their password will stop working, and they'll choose another with the code.": "Nenosiri lake litaacha kufanya kazi, na atachagua jingine kwa msimbo huo.",
  "text: Make a code": "Tengeneza msimbo",
  "text: What was wrong?": "Kosa lilikuwa nini?",
  "text: Everyone can read this.": "Kila mtu anaweza kusoma hili.",
  "text: Your share": "Fungu lako",
  "text: You had no seaweed in this pile, so you bear none of its loss.": "Hukuwa na mwani kwenye rundo hili, kwa hiyo hubebi upungufu wake.",
  "text: Everyone's shares, in kg": "Mafungu ya wote, kwa kilo",
  "text: Shares": "Mafungu",
  "text: Had": "Kabla",
  "text: Share": "Fungu",
  "text: Left": "Baki",
  "text: Recorded during the weighing": "Yaliyoandikwa wakati wa upimaji",
  "text: Waiting for a witness": "Unasubiri shahidi",
  "text: Witnessed": "Umeshuhudiwa",
  "text: Withdrawn": "Umeondolewa",
  "text: In the book": "Daftarini",
  "text: On the scale": "Kwenye mizani",
  "text: Lighter by": "Upungufu",
  "text: Over by": "Ziada",
  "text: Short by": "Pungufu",
  "text: Share of the loss": "Fungu la upungufu",
  "text: A reweighing counts once a grower has witnessed it.": "Upimaji huhesabiwa baada ya mkulima kuushuhudia.",
  "text: Reweigh the pile": "Pima rundo upya",
  "text: The pile hasn't been reweighed yet.": "Rundo bado halijapimwa upya.",
  "text: The loss will count once a grower has witnessed it.": "Upungufu utahesabiwa baada ya mkulima kuushuhudia.",
  "text: Yes, finish": "Ndiyo, maliza",
  "text: The pile is being weighed": "Rundo linapimwa",
  "text: Nothing is on the scale": "Hakuna kinachopimwa",
  "text: See the reweighings": "Angalia upimaji uliopita",
  "text: No load has been weighed yet.": "Bado hakuna mzigo uliopimwa.",
  "text: Give up this weighing, and forget its loads?": "Uache upimaji huu, na ufute mizigo yake?",
  "text: Yes, give up": "Ndiyo, acha",
  "text: Next load, in kg": "Mzigo unaofuata, kwa kilo",
  "text: Add load": "Ongeza",
  "text: Finish weighing": "Maliza kupima",
  "text: Give up": "Acha",
  "text: Welcome": "Karibu",
  "text: This store has no chair yet. To add one, start its server with the settings CHAIR_LOGIN and CHAIR_PASSWORD.": "Ghala hili bado halina mwenyekiti. Ili kumwongeza, washa seva kwa mipangilio CHAIR_LOGIN na CHAIR_PASSWORD.",
  "text: Password": "Nenosiri",
  "text: Sign in": "Ingia",
  "text: I have a code from the chair": "Nina msimbo kutoka kwa mwenyekiti",
  "text: New here, or forgotten your password? Ask the chair for a code.": "Wewe ni mgeni, au umesahau nenosiri? Mwombe mwenyekiti msimbo.",
  "text: Your session has ended.": "Muda wako wa kuingia umeisha.",
  "text: Use your code": "Tumia msimbo wako",
  "text: Your password has been set.": "Nenosiri lako limewekwa.",
  "text: Sign in with it": "Ingia nalo",
  "text: Choose a password": "Chagua nenosiri",
  "text: Set password": "Weka nenosiri",
  "text: Back": "Rudi",
  "text: Nothing has been delivered yet. Each delivery appears here as soon as the storekeeper records it.": "Bado hakuna mwani ulioletwa. Utaonekana hapa mara tu mtunza ghala atakapouandika.",
  "text: Every line in the book": "Kila mstari daftarini",
  "text: Weight": "Uzito",
  "text: What each reweighing changed": "Kila upimaji ulibadilisha nini",
  "text: No reweighing has touched this seaweed yet.": "Bado hakuna upimaji uliogusa mwani huu.",
  "text: The whole pile": "Rundo lote",
  "text: Part of the pile": "Sehemu ya rundo",
  "text: Whose it is": "Ni wa nani",
  "text: Storekeeper": "Mtunza ghala",
  "text: Chair": "Mwenyekiti",
  "text: Delivery": "Kuleta",
  "text: Sale": "Mauzo",
  "text: Drying loss": "Kukauka",
  "text: Correction": "Sahihisho",
  "text: No matches": "Hakuna kinacholingana",
  "text: Suggestions": "Mapendekezo",
  "text: OK": "Sawa",
  "text: Notifications": "Taarifa",
  "text: This browser is too old for this page, so parts of it may not work.": "Kivinjari hiki ni cha zamani mno, kwa hiyo huenda baadhi ya sehemu zisifanye kazi.",
  "text: A password has to be 1 to 4,096 bytes.": "Nenosiri lazima liwe na baiti 1 hadi 4,096.",
  "text: A reweighing has been worked out from that line, so it can't be struck out.": "Mstari huo umetumika katika hesabu ya upimaji, kwa hiyo hauwezi kubatilishwa.",
  "text: A service that this site needs isn't available. Please try again.": "Huduma inayohitajika haipatikani. Tafadhali jaribu tena.",
  "text: A storekeeper can't be the witness.": "Mtunza ghala hawezi kuwa shahidi.",
  "text: Allow them to sign in first.": "Mruhusu kuingia kwanza.",
  "text: Enter a phone number, or a short username with no slash.": "Andika namba ya simu, au jina fupi lisilo na mkwaju (/).",
  "text: Enter a name.": "Andika jina.",
  "text: Only a delivery or a sale can be struck out.": "Ni mwani ulioletwa au mauzo tu yanayoweza kubatilishwa.",
  "text: Only someone who could witness this reweighing can object to it.": "Ni anayeweza kushuhudia upimaji huu tu ndiye anayeweza kuupinga.",
  "text: Only the storekeeper can write in the book.": "Ni mtunza ghala tu anayeweza kuandika daftarini.",
  "text: Sign in again first.": "Ingia tena kwanza.",
  "text: Someone already has that name. Add a second name or a village.": "Tayari kuna mwenye jina hilo. Ongeza jina la pili au kijiji.",
  "text: Someone already signs in with that.": "Tayari kuna anayeingia kwa kutumia hiyo.",
  "text: That account has been disabled.": "Akaunti hiyo imezuiwa.",
  "text: That account needs a code to sign in, and this page can't take one.": "Akaunti hiyo inahitaji msimbo ili kuingia, na ukurasa huu hauwezi kuupokea.",
  "text: That code is wrong, used or over a week old. Ask the chair for a new one.": "Msimbo huo si sahihi, umeshatumika au umepita wiki moja. Mwombe mwenyekiti mwingine.",
  "text: That didn't go through, because this has changed since you saw it. Please check it and try again.": "Haikufanyika, kwa sababu imebadilika tangu uione. Tafadhali iangalie kisha ujaribu tena.",
  "text: That email address already has an account. If it's yours, sign in.": "Barua pepe hiyo tayari ina akaunti. Kama ni yako, ingia.",
  "text: That isn't a valid email address.": "Hiyo si barua pepe sahihi.",
  "text: That isn't a valid name or email address.": "Hilo si jina sahihi la kuingilia.",
  "text: That isn't your current password.": "Hilo si nenosiri lako la sasa.",
  "text: That isn't your password.": "Hilo si nenosiri lako.",
  "text: That line has already been struck out.": "Mstari huo umeshabatilishwa.",
  "text: That name or email address already has an account.": "Jina hilo tayari lina akaunti.",
  "text: That name or email address already has an account. If it's yours, sign in.": "Jina hilo tayari lina akaunti. Kama ni yako, ingia.",
  "text: That password is too common.": "Nenosiri hilo ni rahisi mno kukisia.",
  "text: That weighing has already ended.": "Upimaji huo umeshaisha.",
  "text: That's more than a store can hold.": "Ghala haliwezi kubeba uzito huo.",
  "text: The last reweighing is still waiting for a witness.": "Upimaji uliopita bado unasubiri shahidi.",
  "text: The password is too long. It can be at most {count} bytes.": "Nenosiri ni refu mno. Lisizidi baiti {count}.",
  "text: The password is too long. It can have at most {count} characters.": "Nenosiri ni refu mno. Lisizidi herufi {count}.",
  "text: The password is too short. It needs at least {count} characters.": "Nenosiri ni fupi mno. Linahitaji angalau herufi {count}.",
  "text: The pile can't weigh more than the book says. Look for a load that was entered twice, or a delivery that wasn't recorded.": "Rundo haliwezi kuwa zito kuliko daftari linavyosema. Tafuta mzigo ulioandikwa mara mbili, au mwani ulioletwa bila kuandikwa.",
  "text: The pile is already being weighed.": "Rundo tayari linapimwa.",
  "text: The pile is being weighed. Keep this seaweed apart, and record it afterwards.": "Rundo linapimwa. Uweke mwani huu pembeni, na uuandike baadaye.",
  "text: The store is empty, so there's nothing to weigh.": "Ghala ni tupu, kwa hiyo hakuna cha kupima.",
  "text: The storekeeper has withdrawn this reweighing.": "Mtunza ghala ameuondoa upimaji huu.",
  "text: The weighing has ended without this entry, so its figures may be wrong.": "Upimaji umeisha bila tukio hili, kwa hiyo huenda namba zake si sahihi.",
  "text: A chair can only witness if she had delivered before the reweighing.": "Mwenyekiti anaweza kushuhudia tu ikiwa alileta mwani kabla ya upimaji.",
  "text: There have been too many attempts. Try again later.": "Majaribio yamekuwa mengi mno. Jaribu tena baadaye.",
  "text: There's no such grower.": "Hakuna mkulima huyo.",
  "text: There's no such line.": "Hakuna mstari huo.",
  "text: There's no such reweighing.": "Hakuna upimaji huo.",
  "text: This grower has only {free} kg in the store.": "Mkulima huyu ana kilo {free} tu ghalani.",
  "text: This grower has only {free} kg that's free. The rest is her share of a loss that's waiting for a witness.": "Mkulima huyu ana kilo {free} tu zisizozuiliwa. Zilizobaki ni fungu lake la upungufu unaosubiri shahidi.",
  "text: This link has been used or has expired.": "Kiungo hiki kimeshatumika au muda wake umeisha.",
  "text: This reweighing has already been witnessed.": "Upimaji huu umeshashuhudiwa.",
  "text: This site has no room to save that. Please try again later.": "Hakuna nafasi ya kuhifadhi hilo. Tafadhali jaribu tena baadaye.",
  "text: Those details don't match an account.": "Taarifa hizo hazilingani na akaunti yoyote.",
  "text: You can't do that to your own account.": "Huwezi kufanya hivyo kwenye akaunti yako mwenyewe.",
  "text: You don't have enough storage left for that.": "Huna nafasi ya kutosha kuhifadhi hilo.",
  "text: You've already objected to this reweighing.": "Tayari umepinga upimaji huu.",
  "text: You recorded this reweighing, so you can't be its witness.": "Wewe ndiye uliyeandika upimaji huu, kwa hiyo huwezi kuwa shahidi wake.",
  "text: Is this amendment right?": "Urekebishaji huu ni sahihi?",
  "text: The weights will change as shown, with your name as its witness.": "Uzito utabadilika kama inavyoonyeshwa, na jina lako litaandikwa kama shahidi.",
  "text: Yes, it's right": "Ndiyo, ni sahihi",
  "text: Witness this amendment": "Shuhudia urekebishaji huu",
  "text: Object to this amendment": "Pinga urekebishaji huu",
  "text: If you know that this is right, you can be its witness.": "Kama unajua kuwa hili ni sahihi, unaweza kuwa shahidi.",
  "text: A grower has to witness it, but not one who proposed it, who weighed the figure that it amends, or whom it credits with more delivered or less sold. Until then, what anyone stands to lose is held back from sale.": "Lazima ushuhudiwe na mkulima, lakini si aliyeupendekeza, aliyepima namba inayorekebishwa, wala anayeongezewa alichokileta au kupunguziwa alichokiuza. Hadi hapo, uzito ambao mtu atapoteza umezuiliwa usiuzwe.",
  "text: Amendments": "Urekebishaji",
  "text: An amendment mends a mistake that's too old to strike out. The storekeeper proposes it from a line in the book or from a reweighing, and a grower witnesses it.": "Urekebishaji husahihisha kosa la zamani lisiloweza tena kubatilishwa. Mtunza ghala huupendekeza kutoka kwenye mstari wa daftari au kwenye upimaji, na mkulima huushuhudia.",
  "text: Nothing has been amended.": "Hakuna kilichorekebishwa.",
  "text: Withdraw this amendment?": "Uondoe urekebishaji huu?",
  "text: It will never count, and what's held back can then be sold.": "Hautahesabiwa kamwe, na uzito uliozuiliwa utaweza kuuzwa.",
  "text: What was written": "Kilichoandikwa",
  "text: What's right": "Kilicho sahihi",
  "text: Nothing": "Hakuna",
  "text: Weights before and after, in kg": "Uzito kabla na baada, kwa kilo",
  "text: Nobody's weight changes.": "Hakuna ambaye uzito wake unabadilika.",
  "text: Before": "Kabla",
  "text: After": "Baada",
  "text: To settle in money": "Ya kulipana kwa pesa",
  "text: A grower who sold more than she really had is put at zero, and the others bear the amount. These figures are for the whole book, in kg.": "Mkulima aliyeuza zaidi ya alichokuwa nacho huwekwa sifuri, na wengine hubeba kiasi hicho. Namba hizi ni za daftari lote, kwa kilo.",
  "text: Oversold": "Uliouzwa zaidi",
  "text: Borne for others": "Uliobebwa kwa ajili ya wengine",
  "text: The storekeeper wants to amend the book. Is it right? It needs a witness.": "Mtunza ghala anataka kurekebisha daftari. Ni sahihi? Shahidi anahitajika.",
  "text: An amendment is waiting for a witness.": "Urekebishaji unasubiri shahidi.",
  "text: Amendment": "Urekebishaji",
  "text: It never happened": "Halikutokea kamwe",
  "text: A chair can only witness if she had delivered before the amendment.": "Mwenyekiti anaweza kushuhudia tu ikiwa alileta mwani kabla ya urekebishaji.",
  "text: An amendment has been worked out from that line, so it can't be struck out.": "Mstari huo umetumika katika hesabu ya urekebishaji, kwa hiyo hauwezi kubatilishwa.",
  "text: An amendment is still waiting for a witness.": "Urekebishaji bado unasubiri shahidi.",
  "text: At amendment {number} the book would have had {total} kg, but a store holds from 0 to {most} kg.": "Kwenye urekebishaji wa {number} daftari lingekuwa na kilo {total}, lakini ghala hubeba kuanzia kilo 0 hadi {most}.",
  "text: At reweighing {number} the book would have had {total} kg, but a store holds from 0 to {most} kg.": "Kwenye upimaji wa {number} daftari lingekuwa na kilo {total}, lakini ghala hubeba kuanzia kilo 0 hadi {most}.",
  "text: At reweighing {number} the book would have had {total} kg, which is less than the {found} kg on the scale.": "Kwenye upimaji wa {number} daftari lingekuwa na kilo {total}, ambazo ni chini ya kilo {found} za kwenye mizani.",
  "text: Only a delivery or a sale can be amended.": "Ni mwani ulioletwa au mauzo tu yanayoweza kurekebishwa.",
  "text: A chair can only object to this if she had delivered before the amendment.": "Mwenyekiti anaweza kupinga hili tu ikiwa alileta mwani kabla ya urekebishaji.",
  "text: A storekeeper can't object to an amendment, and nor can its proposer.": "Mtunza ghala hawezi kupinga urekebishaji, wala aliyeupendekeza.",
  "text: That line can still be struck out, so it needs no amendment.": "Mstari huo bado unaweza kubatilishwa, kwa hiyo hauhitaji urekebishaji.",
  "text: That reweighing wasn't witnessed, so it never counted.": "Upimaji huo haukushuhudiwa, kwa hiyo haukuhesabiwa.",
  "text: That's what the book says already.": "Daftari tayari linasema hivyo.",
  "text: The book would now have {total} kg, but a store holds from 0 to {most} kg.": "Daftari sasa lingekuwa na kilo {total}, lakini ghala hubeba kuanzia kilo 0 hadi {most}.",
  "text: The storekeeper has withdrawn this amendment.": "Mtunza ghala ameuondoa urekebishaji huu.",
  "text: There's no such amendment.": "Hakuna urekebishaji huo.",
  "text: This amendment credits you with more delivered or less sold, so you can't be its witness.": "Urekebishaji huu unakuongezea ulichokileta au unakupunguzia ulichokiuza, kwa hiyo huwezi kuwa shahidi wake.",
  "text: This amendment has already been witnessed.": "Urekebishaji huu umeshashuhudiwa.",
  "text: This amendment was worked out by the old rule for overselling. The storekeeper has to withdraw it and propose it again.": "Urekebishaji huu ulihesabiwa kwa kanuni ya zamani ya kuuza zaidi. Mtunza ghala anapaswa kuuondoa na kuupendekeza tena.",
  "text: This grower has only {free} kg that's free. The rest is held back for an amendment that's waiting for a witness.": "Mkulima huyu ana kilo {free} tu zisizozuiliwa. Zilizobaki zimezuiliwa kwa ajili ya urekebishaji unaosubiri shahidi.",
  "text: You proposed this amendment, so you can't be its witness.": "Wewe ndiye uliyependekeza urekebishaji huu, kwa hiyo huwezi kuwa shahidi wake.",
  "text: You worked the scale at that reweighing, so you can't witness an amendment of its figure.": "Ulishiriki kupima kwenye upimaji huo, kwa hiyo huwezi kushuhudia urekebishaji wa namba yake ya mizani.",
  "text: You've already objected to this amendment.": "Tayari umepinga urekebishaji huu.",
  "text: {amount} kg of what would have been oversold can't be covered. Too little seaweed had stayed in the store since the reweighing before.": "Kilo {amount} kati ya ambazo zingeuzwa zaidi ya zilizokuwepo haziwezi kufidiwa. Mwani uliobaki ghalani tangu upimaji uliotangulia hautoshi.",
  "text: {amount} kg of what would have been oversold can't be covered, and this amendment adds {more} kg of that. Too little seaweed had stayed in the store since the reweighing before.": "Kilo {amount} kati ya ambazo zingeuzwa zaidi ya zilizokuwepo haziwezi kufidiwa, na kilo {more} kati ya hizo zinaongezwa na urekebishaji huu. Mwani uliobaki ghalani tangu upimaji uliotangulia hautoshi.",
  "text: {name} would have oversold {amount} kg, which is {more} kg more than now.": "{name} angekuwa ameuza kilo {amount} zaidi ya alizokuwa nazo, yaani kilo {more} zaidi kuliko sasa.",
  "text: {name} would have oversold {amount} kg.": "{name} angekuwa ameuza kilo {amount} zaidi ya alizokuwa nazo.",
  "text: No weight changes until a grower has witnessed it.": "Hakuna uzito unaobadilika hadi mkulima aushuhudie.",
  "text: Propose it": "Pendekeza",
  "text: It came just before this reweighing, so it changes the shares.": "Tukio lilitokea kabla tu ya upimaji huu, kwa hiyo linabadilisha mafungu.",
  "text: The right weight, in kg": "Uzito sahihi, kwa kilo",
  "text: Enter 0 if it never happened.": "Andika 0 kama halikutokea kamwe.",
  "text: See its effect": "Angalia matokeo",
  "text: Amend it again": "Rekebisha tena",
  "text: Amend the scale's figure": "Rekebisha namba ya mizani",
  "text: Add a forgotten entry": "Ongeza tukio lililosahaulika",
  "text: As first witnessed": "Kama ulivyoshuhudiwa mwanzo",
  "text: As reworked": "Kama ulivyohesabiwa upya",
  "text: Reworked": "Umehesabiwa upya",
  "text: Amended": "Umerekebishwa",
  "text: In all": "Kwa jumla",
  "text: Waiting for the sum…": "Jumla inasubiriwa…",
  "text: Today": "Leo",
  "text: Sales": "Mauzo",
  "text: Proceeds": "Mapato",
  "text: What each amendment changed": "Kila urekebishaji ulibadilisha nini",
  "text: Show all the amendments": "Onyesha urekebishaji wote",
  "text: You sign in with your organization's account, so you can't add another way to sign in.": "Unaingia kwa akaunti ya shirika lako, kwa hiyo huwezi kuongeza njia nyingine ya kuingia."
}
