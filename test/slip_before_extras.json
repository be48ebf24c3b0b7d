{"ticket":1,"name":"F","opened":"2027-01-08T01:08:03.157Z","is_present":true,"next":{"action":"wait_at","desk":"children","message":"Please wait near Window 4: Children (0 ahead of you)."},"queues":[{"desk":"children","ahead":0}],"brought":["photo_id","moving_out_certificate","employer_insurance"],"missing":[{"document":"bank_details","title":"Bankbook or cash card (通帳・キャッシュカード)"}],"bring_again":[{"document":"employer_insurance","title":"Proof of your employer's health insurance (健康保険の資格情報)"}],"errands":[{"errand":"file_move_in","title":"File the move-in notice","desk":"residents","needs":["photo_id","moving_out_certificate"],"produces":["accepted_notice"],"status":"done","blocked_by":[],"stamp":{"clerk":"aoki","at":"2027-01-08T01:08:03.177Z"}},{"errand":"enter_register","title":"Enter the household in the resident register","desk":"back_office","needs":["accepted_notice"],"produces":["resident_record"],"status":"done","blocked_by":[],"stamp":{"clerk":"aoki","at":"2027-01-08T01:08:03.194Z"}},{"errand":"check_income","title":"Look up the household's income","desk":"back_office","needs":["resident_record"],"produces":["income_statement"],"status":"in_progress","blocked_by":[],"started":{"clerk":"aoki","at":"2027-01-08T01:08:03.201Z"}},{"errand":"claim_child_allowance","title":"Apply for child allowance","desk":"children","needs":["income_statement","bank_details"],"produces":[],"status":"blocked","blocked_by":["bank_details"]},{"errand":"get_child_medical_card","title":"Get a child medical care card","desk":"children","needs":["resident_record","employer_insurance"],"produces":["child_medical_card"],"status":"ready","blocked_by":[]}]}
